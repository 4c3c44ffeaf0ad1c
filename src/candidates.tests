import random { Rng }
import ./helpers { Pairs, SmallHand, network_of, rng_about_to_draw }
import ./network { Comparator, Network }
import ./outputs { Outputs }
import ./seats { Small }
import ./plain
import ./standard
import ./zero_one

// Mending takes at most 45 comparators for ten tiles, which leaves room for this many.
type FewPairs = List<(u8, u8)> where it.size <= 19

fn sorts(hand_size: HandSize, comparators: [Comparator]) -> Bool {
  _ = zero_one.verify(Network { hand_size, comparators }) catch _ { return false }
  true
}

// Puts a tail in a seat, with the patterns that its head leaves.
fn Candidates.sit(
  edit self,
  seat: Seat,
  head: Network,
  tail: [Comparator],
  room: Int,
  edit rng: Rng,
) {
  var outputs = Outputs.new(head.hand_size), patterns = List<Pattern>()
  outputs.find(head.comparators, batch_size, edit patterns)
  rng.shuffle(edit patterns)
  @set_patterns(seat, patterns, head.hand_size)
  @tails[seat] = tails.pack(tail)
  @sizes[seat] = Small(tail.size)
  @rooms[seat] = Small(max(room - tail.size, 0))
}

fn Candidates.pruned(self, seat: Seat) -> List<Comparator> {
  var all = List<Comparator>(), kept = List<Comparator>()
  tails.unpack(@tails[seat], edit all)
  for position, comparator in all {
    if ((@needed(seat) >> position) & 1) == 1 { kept.push(comparator) }
  }

  kept
}

// Completes and prunes one tail, letting it grow to `room` comparators.
fn complete(
  hand_size: HandSize,
  head: [Comparator],
  edit tail: List<Comparator>,
  room: Int,
  edit rng: Rng,
) -> Bool {
  var candidates = Candidates.new(), rngs = Generators.new()
  candidates.sit(5, Network { hand_size, comparators: head }, tail, room, edit rng)
  rngs.set(5, rng)
  if candidates.complete(1 << 5, edit rngs) == 0 { return false }
  tail = candidates.pruned(5)
  true
}

test "with no room to mend, it agrees with the trusted check" (
  hand_size: HandSize,
  cut: u8,
  missing: u8?,
  seed: u8,
) {
  var comparators = copy standard.pairwise(hand_size).comparators, rng = random.new(seed)
  if missing is some(position) and hand_size > 1 {
    comparators.remove(Int(position) % comparators.size)
  }

  head = comparators[..Int(cut) % (comparators.size + 1)]
  var tail = copy comparators[head.size..]
  expect complete(hand_size, head, edit tail, 0, edit rng) == sorts(hand_size, comparators)
}

test "any tail can be mended into one that sorts" (
  hand_size: SmallHand,
  head_pairs: Pairs,
  tail_pairs: FewPairs,
  seed: u8,
) {
  head = network_of(hand_size, head_pairs).comparators
  var tail = copy network_of(hand_size, tail_pairs).comparators, rng = random.new(seed)
  expect complete(hand_size, head, edit tail, max_tail_size, edit rng)
  expect sorts(hand_size, head + tail)
}

test "comparators that never swap are pruned" {
  needed = standard.pairwise(16).comparators
  var tail = needed[31..].flat_map(comparator => [comparator, comparator]), rng = random.new(1)
  expect complete(16, needed[..31], edit tail, 0, edit rng)
  expect tail == needed[31..]
}

// `mender` makes the mends' choices.
data Case { head: Network, tail: List<Comparator>, room: Int, mender: Rng }

// Gives each case a seat, and tries them all together, and then each in the plain way.
fn expect_same_as_plain(cases: [Case]) {
  var candidates = Candidates.new(), rngs = Generators.new()
  for seat, case in cases {
    var shuffler = random.new(seat)
    candidates.sit(Seat(seat), case.head, case.tail, case.room, edit shuffler)
    rngs.set(Seat(seat), case.mender)
  }

  sorting = candidates.complete(Seats((1 << cases.size) - 1), edit rngs)
  for seat, case in cases {
    var shuffler = random.new(seat), tail = copy case.tail, rng = copy case.mender
    patterns = plain.Patterns.after(case.head.hand_size, case.head.comparators, edit shuffler)
    succeeded = patterns.complete(edit tail, case.room, edit rng)
    expect has_seat(sorting, Seat(seat)) == succeeded
    expect rngs.get(Seat(seat)).stand_in() == rng.stand_in()
    expect not succeeded or candidates.pruned(Seat(seat)) == tail
  }
}

test "it mends any tail as the plain version does, with the same draws" (
  hand_size: SmallHand,
  head_pairs: Pairs,
  tail_pairs: Pairs,
  room: u8,
  seed: u64,
) {
  (head, tail) = (network_of(hand_size, head_pairs), network_of(hand_size, tail_pairs).comparators)
  expect_same_as_plain([Case { head, tail, room: room % 65, mender: random.new(seed) }])
}

test "it mends a team's tails as the plain version does each one" (seat: Seat, seed: u64) {
  var rng = random.new(seed)
  expect_same_as_plain(List.filled_by(seat + 1, number => {
    hand_size = HandSize(rng.between(2, 12))
    all = standard.pairwise(hand_size).comparators
    head = Network { hand_size, comparators: all[..all.size * rng.below(50) / 100] }
    var tail = copy all[head.comparators.size..]
    plain.mutate(edit tail, hand_size, edit rng)
    Case { head, tail, room: tail.size + rng.below(6), mender: random.stream(seed, number) }
  }))
}

test "a hopeless tail whose mend would reject a draw uses up as many as the plain version's" {
  // Nothing is sorted, so all six pairs are out of order, and a choice among six rejects 0.
  hopeless = Case { head: network_of(4, []), tail: [], room: 1, mender: rng_about_to_draw(0) }
  expect_same_as_plain([
    hopeless,
    Case { ..hopeless, room: 0 },
    Case { ..hopeless, mender: random.new(1) },
  ])
}
