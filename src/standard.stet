// The standard network that every search starts from.
import ./network { Comparator, HandSize, Network, Wire, max_hand_size }

// No standard network has more comparators than this.
pub const max_size = 63

const for_largest_hand: List<Comparator> = make_for_largest_hand()

// Returns Parberry's pairwise sorting network. It's as short as Batcher's, and a better place to
// start, since its first four layers are those of the shortest networks known for 14 to 16 tiles.
pub fn pairwise(hand_size: HandSize) -> Network {
  claim result.hand_size == hand_size and result.comparators.size <= max_size

  // Wires beyond the hand can be thought of as holding the largest tile, which never moves.
  comparators = for_largest_hand.filter(comparator => comparator.high < hand_size)

  // allow(slow-guard): the wires are checked just once for each search.
  Network { hand_size, comparators }
}

fn make_for_largest_hand() -> List<Comparator> {
  var pairs = List<(Int, Int)>()

  // Order pairs of wires, then pairs of those pairs, and so on.
  for stride in [1, 2, 4, 8] {
    for low in 0..max_hand_size {
      if (low & stride) == 0 { pairs.push((low, low + stride)) }
    }
  }

  // Merge the ordered pairs, from the widest to the narrowest.
  for (stride, distance) in [(4, 4), (2, 6), (2, 2), (1, 7), (1, 3), (1, 1)] {
    for low in 0..max_hand_size {
      if (low & stride) != 0 { pairs.push((low, low + distance)) }
    }
  }

  pairs
    .filter(((_, high)) => high < max_hand_size)
    .map(((low, high)) => Comparator { low: Wire(low), high: Wire(high) })
}
