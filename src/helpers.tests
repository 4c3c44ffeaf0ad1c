// Helpers that several modules' tests share.
import ./network { Comparator, HandSize, Network, Wire }

// Builds a network from any pairs of numbers, by folding them onto the hand's wires.
pub fn network_of(hand_size: HandSize, pairs: [(u8, u8)]) -> Network {
  var comparators = List<Comparator>()
  for (a, b) in pairs {
    (first, second) = (Wire(Int(a) % hand_size), Wire(Int(b) % hand_size))
    if first != second { comparators.push(Comparator.between(first, second)) }
  }

  Network { hand_size, comparators }
}
