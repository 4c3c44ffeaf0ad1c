// Comparator networks, and what they do to a hand of tiles.

pub const max_hand_size = 16

pub type HandSize = Int where 1 <= it <= max_hand_size

// A hand may have no tiles, though no network is that small.
pub type TileCount = Int where 0 <= it <= max_hand_size

// A position in a hand.
pub type Wire = u8 where it < max_hand_size

// Tiles are ordered as bytes, so a simulator can choose any encoding that fits in one.
pub type Tile = u8

// Puts the smaller of two tiles on the low wire, and the larger on the high one.
pub data Comparator { low: Wire, high: Wire } where low < high

// A sequence of comparators, which may or may not sort.
pub data Network { hand_size: HandSize, comparators: List<Comparator> }
  where every comparator in comparators { comparator.high < hand_size }

// Returns the comparator that joins two different wires, given in either order.
pub fn Comparator.between(a: Wire, b: Wire) -> Comparator {
  require a != b

  Comparator { low: min(a, b), high: max(a, b) }
}

// The meaning of a network: the tile that ends up on a wire.
pub spec fn tile_after(comparators: [Comparator], hand: [Tile], wire: Int) -> Tile {
  last = comparators.last() else return hand.get(wire) else 0
  earlier = comparators[..comparators.size - 1]
  if wire == last.low {
    min(tile_after(earlier, hand, last.low), tile_after(earlier, hand, last.high))
  } else if wire == last.high {
    max(tile_after(earlier, hand, last.low), tile_after(earlier, hand, last.high))
  } else {
    tile_after(earlier, hand, wire)
  }
}
