import ./helpers { network_of }
import ./reference
import ./standard

// The plain version runs one hand at a time.
fn plain_first_failure(network: Network) -> Input? {
  for input in 0..1 << network.hand_size {
    var hand = List.filled_by(network.hand_size, wire => u8((input >> wire) & 1))
    reference.run(network, edit hand)
    if not hand.is_sorted() { return Input(input) }
  }

  none
}

fn standard_without(hand_size: HandSize, position: Int) -> Network {
  var comparators = copy standard.pairwise(hand_size).comparators
  comparators.remove(position)
  Network { hand_size, comparators }
}

test "the standard network passes at every size" {
  for hand_size in 1..=16 { expect verify(standard.pairwise(hand_size)) succeeds }
}

test "a failure names the first hand that comes out wrong" {
  expect verify(network_of(3, [(0, 1), (1, 2)])) fails Unsorted { hand_size: 3, input: 0b011 }
  expect Unsorted { hand_size: 3, input: 0b011 }.text() == "it doesn't sort the hand 1 1 0"
}

test "it agrees with the plain version on any network" (
  hand_size: HandSize,
  pairs: List<(u8, u8)>,
) {
  network = network_of(hand_size, pairs)
  expect first_failure(network) == plain_first_failure(network)
}

test "it agrees with the plain version when one comparator is missing" {
  for hand_size in 2..=10 {
    for position in 0..standard.pairwise(hand_size).comparators.size {
      network = standard_without(hand_size, position)
      expect first_failure(network) is not none
      expect first_failure(network) == plain_first_failure(network)
    }
  }
}

test "it finds the only failing input of 65,536" {
  // This sorts the first 15 wires, and sinks the last tile as far as wire 1.
  var comparators = copy standard.pairwise(15).comparators
  for low in reverse 1..15 {
    comparators.push(Comparator { low: Wire(low), high: Wire(low + 1) })
  }

  expect first_failure(Network { hand_size: 16, comparators }) == 0x7fff
}
