// Sorts hands with a verified network, and proves the zero-one principle: a network that sorts
// every hand of zeros and ones sorts every hand.
import ./columns { Column, Columns, column_count, hand_in }
import ./network { Comparator, HandSize, Network, Tile, TileCount, max_hand_size, tile_after }
import ./zero_one { Verified, bit_after, passes, passes_every_input }

// What follows a hand that's shorter than its network. No tile is larger, so it stays at the end.
pub const padding: Tile = 255

// Sorts the hand in every column.
pub fn sort_columns(verified: Verified, edit hands: Columns) {
  claim every column in 0..column_count {
    hand_in(hands, column, verified.network.hand_size)
      == hand_in(old hands, column, verified.network.hand_size).sorted()
  }

  spec dealt = hands
  spec size = verified.network.hand_size
  columns.run(verified.network, edit hands)
  prove every column in 0..column_count {
    hand_in(hands, column, size) == hand_in(dealt, column, size).sorted()
  } by {
    prove hand_in(hands, column, size) == sorted_alone(verified, hand_in(dealt, column, size))
  }
}

pub spec fn is_padded(hands: Columns, column: Column, count: TileCount, size: HandSize) -> Bool {
  count <= size and every wire in count..size { hands[wire][column] == padding }
}

// Sorting a hand along with its padding leaves the hand's own tiles at the front, in order.
pub proof fn padding_stays_behind(
  dealt: Columns,
  hands: Columns,
  column: Column,
  count: TileCount,
  size: HandSize,
) {
  require is_padded(dealt, column, count, size)
  require hand_in(hands, column, size) == hand_in(dealt, column, size).sorted()
  claim hand_in(hands, column, count) == hand_in(dealt, column, count).sorted()

  spec own = hand_in(dealt, column, count)
  spec pads = hand_in(dealt, column, size)[count..]
  sorted_with_padding(own, pads)
}

proof fn sorted_with_padding(own: [Tile], pads: [Tile]) {
  require own.size + pads.size <= max_hand_size, every tile in pads { tile == padding }
  claim (own + pads).sorted() == own.sorted() + pads
}

// What the plain version makes of a hand, which ties a network's meaning to the sorted hand.
spec fn sorted_alone(verified: Verified, dealt: [Tile]) -> List<Tile> {
  require dealt.size == verified.network.hand_size
  claim result == dealt.sorted()
  claim every wire in 0..dealt.size {
    result[wire] == tile_after(verified.network.comparators, dealt, wire)
  }

  var hand = copy dealt
  sort(verified, edit hand)
  hand
}

// The plain version, for one hand.
pub fn sort(verified: Verified, edit hand: [Tile]) {
  require hand.size == verified.network.hand_size
  claim hand.is_sorted()
  claim is_permutation(hand, old hand)
  claim hand == (old hand).sorted()
  claim every wire in 0..hand.size {
    hand[wire] == tile_after(verified.network.comparators, old hand, wire)
  }

  spec dealt = hand
  verified.network.run(edit hand)
  prove every wire in 1..hand.size { hand[wire - 1] <= hand[wire] } by {
    neighbors_in_order(verified.network, dealt, wire)
  }
}

// The reference that a routine has to match. Like `sort`, it claims to give the sorted hand, so the
// two agree on every hand. A trial uses `columns.insertion_sort`, which claims the same.
pub fn insertion_sort(edit hand: [Tile]) {
  claim hand.is_sorted()
  claim is_permutation(hand, old hand)
  claim hand == (old hand).sorted()

  for next in 0..hand.size {
    var at = next
    while at > 0 and hand[at - 1] > hand[at] {
      // Tiles only trade places, and all are in order but the one that's sinking.
      invariant 0 <= at <= next and is_permutation(hand, old hand)
      invariant every i in 0..=next {
        every j in i..=next { j == at or hand[i] <= hand[j] }
      }

      hand.swap(at - 1, at)
      at -= 1
    }
  }
}

// Suppose that two neighbors came out in the wrong order. Write a one for each tile that's at least
// the larger of them, and a zero for the rest. Then that input would have failed the check.
proof fn neighbors_in_order(network: Network, hand: [Tile], wire: Int) {
  require passes_every_input(network), hand.size == network.hand_size, 1 <= wire < hand.size
  claim tile_after(network.comparators, hand, wire - 1)
    <= tile_after(network.comparators, hand, wire)

  spec threshold = tile_after(network.comparators, hand, wire - 1)
  spec input = at_least(hand, threshold, hand.size)
  prove passes(network, input)  // The check ran this input, along with all the others.
  bits_follow_tiles(network.comparators, hand, threshold, input, wire - 1)
  bits_follow_tiles(network.comparators, hand, threshold, input, wire)
}

// A minimum is at least the threshold if both tiles are, and a maximum if either is.
proof fn bits_follow_tiles(
  comparators: [Comparator],
  hand: [Tile],
  threshold: Tile,
  input: u64,
  wire: Int,
) {
  require 0 <= wire < hand.size
  require every comparator in comparators { comparator.high < hand.size }
  require every w in 0..hand.size { has_bit(input, w) == (hand[w] >= threshold) }
  claim bit_after(comparators, input, wire) == (tile_after(comparators, hand, wire) >= threshold)

  if comparators.last() is some(last) {
    earlier = comparators[..comparators.size - 1]
    bits_follow_tiles(earlier, hand, threshold, input, wire)
    bits_follow_tiles(earlier, hand, threshold, input, last.low)
    bits_follow_tiles(earlier, hand, threshold, input, last.high)
  }
}

// The input that has a one for each of the first `count` tiles that's at least the threshold.
spec fn at_least(hand: [Tile], threshold: Tile, count: Int) -> u64 {
  require 0 <= count <= hand.size <= max_hand_size
  claim result < u64(1) << count
  claim every w in 0..count { has_bit(result, w) == (hand[w] >= threshold) }

  if count == 0 { return 0 }
  with_bit(at_least(hand, threshold, count - 1), count - 1, hand[count - 1] >= threshold)
}

spec fn with_bit(input: u64, position: Int, is_set: Bool) -> u64 {
  require 0 <= position < max_hand_size, input < u64(1) << position
  claim result < u64(1) << (position + 1)
  claim has_bit(result, position) == is_set
  claim every w in 0..max_hand_size { w == position or has_bit(result, w) == has_bit(input, w) }

  if is_set { input | (u64(1) << position) } else { input }
}
