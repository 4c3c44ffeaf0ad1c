import random
import ./helpers { Pairs, SmallHand, network_of }
import ./mutation
import ./network { Network }
import ./plain
import ./reference
import ./standard

fn outputs_of_every_input(network: Network) -> List<Pattern> {
  var outputs = Set<Pattern>()
  for input in 0..1 << network.hand_size {
    var hand = List.filled_by(network.hand_size, wire => u8((input >> wire) & 1)), output = u16(0)
    reference.run(network, edit hand)
    for wire, tile in hand { output |= u16(tile) << wire }
    outputs.add(output)
  }

  outputs.keys().sorted()
}

fn distinct_outputs(hand_size: HandSize, head: [Comparator]) -> List<Pattern> {
  var outputs = Outputs.new(hand_size), patterns = List<Pattern>()
  outputs.find(head, 0, edit patterns)
  patterns
}

test "a head's patterns are its outputs, once each" (hand_size: SmallHand, pairs: Pairs) {
  head = network_of(hand_size, pairs)
  expect distinct_outputs(hand_size, head.comparators).sorted() == outputs_of_every_input(head)
}

// This is the fourth Dedekind number.
test "the standard network's first four layers leave 168 patterns" {
  expect distinct_outputs(16, standard.pairwise(16).comparators[..32]).size == 168
}

test "any head's patterns are in the plain version's order" (hand_size: SmallHand, pairs: Pairs) {
  head = network_of(hand_size, pairs).comparators
  expect distinct_outputs(hand_size, head) == plain.distinct_outputs(hand_size, head)
}

test "real heads' patterns are in the plain version's order, with memory reused" {
  hand_size = each(7, 13, 16)
  var outputs = Outputs.new(hand_size), patterns = List<Pattern>(), rng = random.new(hand_size)
  for percent in [30, 100, 45, 0, 60] {
    layered = mutation.shuffle_layers(standard.pairwise(hand_size).comparators, edit rng)
    head = layered[..layered.size * percent / 100]
    outputs.find(head, 0, edit patterns)
    expect patterns == plain.distinct_outputs(hand_size, head)
  }
}
