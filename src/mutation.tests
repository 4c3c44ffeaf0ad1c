import ./helpers { Pairs, TwoOrMore, network_of, rng_about_to_draw }
import ./network { Network }
import ./plain
import ./reference

fn unpacked(tail: Tail) -> List<Comparator> {
  var comparators = List<Comparator>()
  tails.unpack(tail, edit comparators)
  comparators
}

// Makes a candidate for every seat from the same tail, both ways, and returns the first seat's.
fn expect_same_as_plain(
  hand_size: TwoOrMore,
  tail: [Comparator],
  edit rngs: Generators,
) -> List<Comparator> {
  before = copy rngs
  var plans = Plans.new(), candidates = [tails.pack(tail); seat_count]
  plans.draw(smalls(_ => Small(tail.size)), hand_size, edit rngs)
  plans.apply(Seats.max_value(), edit candidates)
  for seat in 0..seat_count {
    var expected = copy tail, rng = before.get(seat)
    for _ in 0..rng.between(1, 2) { plain.mutate(edit expected, hand_size, edit rng) }
    expect candidates[seat] == tails.pack(expected) and Int(plans.sizes[seat]) == expected.size
    expect seats.has_seat(plans.may_go_uphill, seat) == (rng.below(50) == 0)
    expect rngs.get(seat).stand_in() == rng.stand_in()
  }

  unpacked(candidates[0])
}

test "mutations are the plain version's, and stay inside the hand" (
  hand_size: TwoOrMore,
  pairs: Pairs,
  seed: u64,
) {
  var comparators = copy network_of(hand_size, pairs).comparators, rngs = Generators.new()
  for seat in 0..seat_count { rngs.set(seat, random.stream(seed, seat)) }
  for _ in 0..10 {
    comparators = expect_same_as_plain(hand_size, comparators, edit rngs)
    expect comparators.all(comparator => comparator.high < hand_size)
  }
}

test "a doubtful draw is made again" {
  var rngs = Generators.new()
  rngs.set(9, rng_about_to_draw(each(0, 1 << 63)))
  _ = expect_same_as_plain(4, network_of(4, [(0, 1), (2, 3), (1, 2)]).comparators, edit rngs)
}

test "one mutation stays inside the hand, and adds or removes at most one comparator" (
  hand_size: TwoOrMore,
  pairs: List<(u8, u8)>,
  seed: u64,
) {
  var comparators = copy network_of(hand_size, pairs).comparators, rng = random.new(seed)
  for _ in 0..50 {
    size_before = comparators.size
    plain.mutate(edit comparators, hand_size, edit rng)
    expect (comparators.size - size_before).abs() <= 1
    expect comparators.all(comparator => comparator.high < hand_size)
  }
}

test "shuffling layers doesn't change what a network does" (
  hand_size: HandSize,
  pairs: List<(u8, u8)>,
  tiles: [u8; 16],
  seed: u64,
) {
  original = network_of(hand_size, pairs)
  var rng = random.new(seed), expected = copy tiles[..hand_size], hand = copy tiles[..hand_size]
  shuffled = Network { hand_size, comparators: shuffle_layers(original.comparators, edit rng) }
  reference.run(original, edit expected)
  reference.run(shuffled, edit hand)
  expect hand == expected and shuffled.comparators.size == original.comparators.size
}

test "crossing trades high wires, but never joins a wire to itself" {
  var tail = tails.pack(network_of(4, [(0, 1), (2, 3), (1, 2)]).comparators)
  tails.cross(edit tail, 0, 2)
  tails.cross(edit tail, 0, 1)
  expect unpacked(tail) == network_of(4, [(0, 3), (1, 2), (1, 2)]).comparators
}

test "swapping wires turns over a comparator that would be upside down" {
  var candidates = [tails.pack(network_of(3, [(0, 1), (1, 2)]).comparators); seat_count]

  // Wire 2 is number 1 among those other than wire 0.
  Mutations { second: [1; seat_count] }.swap_wires_of(1, edit candidates)
  expect unpacked(candidates[0]) == network_of(3, [(1, 2), (0, 2)]).comparators
}
