// Sorts hands in columns with a verified network, and proves that padding stays behind a hand.
import ./columns { Column, Columns, column_count, hand_in }
import ./network { HandSize, Tile, TileCount, max_hand_size, tile_after }
import ./reference
import ./zero_one { Verified }

// What follows a hand that's shorter than its network. No tile is larger, so it stays at the end.
pub const padding: Tile = 255

// Sorts the hand in every column.
pub fn sort_columns(verified: Verified, edit hands: Columns) {
  claim every column in 0..column_count {
    hand_in(hands, column, verified.network.hand_size)
      == hand_in(old hands, column, verified.network.hand_size).sorted()
  }

  spec dealt = hands
  spec size = verified.network.hand_size
  columns.run(verified.network, edit hands)
  prove every column in 0..column_count {
    hand_in(hands, column, size) == hand_in(dealt, column, size).sorted()
  } by {
    prove hand_in(hands, column, size) == sorted_alone(verified, hand_in(dealt, column, size))
  }
}

pub spec fn is_padded(hands: Columns, column: Column, count: TileCount, size: HandSize) -> Bool {
  count <= size and every wire in count..size { hands[wire][column] == padding }
}

// Sorting a hand along with its padding leaves the hand's own tiles at the front, in order.
pub proof fn padding_stays_behind(
  dealt: Columns,
  hands: Columns,
  column: Column,
  count: TileCount,
  size: HandSize,
) {
  require is_padded(dealt, column, count, size)
  require hand_in(hands, column, size) == hand_in(dealt, column, size).sorted()
  claim hand_in(hands, column, count) == hand_in(dealt, column, count).sorted()

  spec own = hand_in(dealt, column, count)
  spec pads = hand_in(dealt, column, size)[count..]
  sorted_with_padding(own, pads)
}

proof fn sorted_with_padding(own: [Tile], pads: [Tile]) {
  require own.size + pads.size <= max_hand_size, every tile in pads { tile == padding }
  claim (own + pads).sorted() == own.sorted() + pads
}

// What the reference makes of a hand, which ties a network's meaning to the sorted hand.
spec fn sorted_alone(verified: Verified, dealt: [Tile]) -> List<Tile> {
  require dealt.size == verified.network.hand_size
  claim result == dealt.sorted()
  claim every wire in 0..dealt.size {
    result[wire] == tile_after(verified.network.comparators, dealt, wire)
  }

  var hand = copy dealt
  reference.sort(verified, edit hand)
  hand
}
