import ./helpers { network_of }
import ./network { Network }

type TwoOrMore = Int where 2 <= it <= 16

test "a mutation stays inside the hand, and adds or removes at most one comparator" (
  hand_size: TwoOrMore,
  pairs: List<(u8, u8)>,
  seed: u64,
) {
  var comparators = copy network_of(hand_size, pairs).comparators, rng = random.new(seed)
  for _ in 0..50 {
    size_before = comparators.size
    mutate(edit comparators, hand_size, edit rng)
    expect (comparators.size - size_before).abs() <= 1
    expect comparators.all(comparator => comparator.high < hand_size)
  }
}

test "shuffling layers doesn't change what a network does" (
  hand_size: HandSize,
  pairs: List<(u8, u8)>,
  tiles: [u8; 16],
  seed: u64,
) {
  original = network_of(hand_size, pairs)
  var rng = random.new(seed), expected = copy tiles[..hand_size], hand = copy tiles[..hand_size]
  shuffled = Network { hand_size, comparators: shuffle_layers(original.comparators, edit rng) }
  original.run(edit expected)
  shuffled.run(edit hand)
  expect hand == expected and shuffled.comparators.size == original.comparators.size
}

test "crossing trades high wires, but never joins a wire to itself" {
  var comparators = copy network_of(4, [(0, 1), (2, 3), (1, 2)]).comparators
  cross(edit comparators, 0, 2)
  cross(edit comparators, 0, 1)
  expect comparators == network_of(4, [(0, 3), (1, 2), (1, 2)]).comparators
}

test "swapping wires turns over a comparator that would be upside down" {
  var comparators = copy network_of(3, [(0, 1), (1, 2)]).comparators
  swap_wires(edit comparators, Comparator { low: 0, high: 2 })
  expect comparators == network_of(3, [(1, 2), (0, 2)]).comparators
}
