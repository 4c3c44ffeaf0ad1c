// Why a network that sorts every hand of zeros and ones sorts every hand.
part of reference

// Suppose that two neighbors came out in the wrong order. Write a one for each tile that's at least
// the larger of them, and a zero for the rest. Then that input would have failed the check.
proof fn neighbors_in_order(network: Network, hand: [Tile], wire: Int) {
  require passes_every_input(network), hand.size == network.hand_size, 1 <= wire < hand.size
  claim tile_after(network.comparators, hand, wire - 1)
    <= tile_after(network.comparators, hand, wire)

  spec threshold = tile_after(network.comparators, hand, wire - 1)
  spec input = at_least(hand, threshold, hand.size)
  prove passes(network, input)  // The check ran this input, along with all the others.
  bits_follow_tiles(network.comparators, hand, threshold, input, wire - 1)
  bits_follow_tiles(network.comparators, hand, threshold, input, wire)
}

// A minimum is at least the threshold if both tiles are, and a maximum if either is.
proof fn bits_follow_tiles(
  comparators: [Comparator],
  hand: [Tile],
  threshold: Tile,
  input: u64,
  wire: Int,
) {
  require 0 <= wire < hand.size
  require every comparator in comparators { comparator.high < hand.size }
  require every w in 0..hand.size { has_bit(input, w) == (hand[w] >= threshold) }
  claim bit_after(comparators, input, wire) == (tile_after(comparators, hand, wire) >= threshold)

  if comparators.last() is some(last) {
    earlier = comparators[..comparators.size - 1]
    bits_follow_tiles(earlier, hand, threshold, input, wire)
    bits_follow_tiles(earlier, hand, threshold, input, last.low)
    bits_follow_tiles(earlier, hand, threshold, input, last.high)
  }
}

// The input that has a one for each of the first `count` tiles that's at least the threshold.
spec fn at_least(hand: [Tile], threshold: Tile, count: Int) -> u64 {
  require 0 <= count <= hand.size <= max_hand_size
  claim result < u64(1) << count
  claim every w in 0..count { has_bit(result, w) == (hand[w] >= threshold) }

  if count == 0 { return 0 }
  with_bit(at_least(hand, threshold, count - 1), count - 1, hand[count - 1] >= threshold)
}

spec fn with_bit(input: u64, position: Int, is_set: Bool) -> u64 {
  require 0 <= position < max_hand_size, input < u64(1) << position
  claim result < u64(1) << (position + 1)
  claim has_bit(result, position) == is_set
  claim every w in 0..max_hand_size { w == position or has_bit(result, w) == has_bit(input, w) }

  if is_set { input | (u64(1) << position) } else { input }
}
