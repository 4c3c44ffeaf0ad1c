import ./helpers { network_of, rng_about_to_draw }
import ./network { Network }
import ./plain
import ./standard
import ./zero_one

// The plain versions run every input, so their hands are kept small enough to be quick. Ten tiles
// can still fill four batches.
type SmallHand = Int where 1 <= it <= 10
type Pairs = List<(u8, u8)> where it.size <= 40

// Mending takes at most 45 comparators for ten tiles, which leaves room for this many.
type FewPairs = List<(u8, u8)> where it.size <= 19

fn sorts(hand_size: HandSize, comparators: [Comparator]) -> Bool {
  _ = zero_one.verify(Network { hand_size, comparators }) catch _ { return false }
  true
}

fn patterns_after(hand_size: HandSize, head: [Comparator], edit rng: Rng) -> Patterns {
  var outputs = Outputs.new(hand_size)
  Patterns.after(hand_size, head, edit outputs, edit rng)
}

test "with no room to mend, it agrees with the trusted check" (
  hand_size: HandSize,
  cut: u8,
  missing: u8?,
  seed: u8,
) {
  var comparators = copy standard.pairwise(hand_size).comparators, rng = random.new(seed)
  if missing is some(position) and hand_size > 1 {
    comparators.remove(Int(position) % comparators.size)
  }

  head = comparators[..Int(cut) % (comparators.size + 1)]
  var tail = copy comparators[head.size..]
  expect patterns_after(hand_size, head, edit rng).complete(edit tail, 0, edit rng)
    == sorts(hand_size, comparators)
}

test "any tail can be mended into one that sorts" (
  hand_size: SmallHand,
  head_pairs: Pairs,
  tail_pairs: FewPairs,
  seed: u8,
) {
  head = network_of(hand_size, head_pairs).comparators
  var tail = copy network_of(hand_size, tail_pairs).comparators, rng = random.new(seed)
  expect patterns_after(hand_size, head, edit rng).complete(edit tail, max_tail_size, edit rng)
  expect sorts(hand_size, head + tail)
}

test "comparators that never swap are pruned" {
  needed = standard.pairwise(16).comparators
  var tail = needed[31..].flat_map(comparator => [comparator, comparator]), rng = random.new(1)
  expect patterns_after(16, needed[..31], edit rng).complete(edit tail, 0, edit rng)
  expect tail == needed[31..]
}

// Tries a tail both ways. The mends' choices are made by `mender`.
fn expect_same_as_plain(head: Network, tail: [Comparator], room: Int, mender: Rng) {
  var rng = random.new(1), plain_rng = random.new(1), fast = copy tail, slow = copy tail
  patterns = patterns_after(head.hand_size, head.comparators, edit rng)
  plain_patterns = plain.Patterns.after(head.hand_size, head.comparators, edit plain_rng)
  expect rng.stand_in() == plain_rng.stand_in()

  (rng, plain_rng) = (mender, mender)
  succeeded = patterns.complete(edit fast, room, edit rng)
  expect succeeded == plain_patterns.complete(edit slow, room, edit plain_rng)
  expect rng.stand_in() == plain_rng.stand_in() and (not succeeded or fast == slow)
}

test "it mends any tail as the plain version does, with the same draws" (
  hand_size: SmallHand,
  head_pairs: Pairs,
  tail_pairs: Pairs,
  room: u8,
  seed: u64,
) {
  tail = network_of(hand_size, tail_pairs).comparators
  expect_same_as_plain(network_of(hand_size, head_pairs), tail, room % 65, random.new(seed))
}

test "a hopeless tail whose mend would reject a draw uses up as many as the plain version's" {
  // Nothing is sorted, so all six pairs are out of order, and a choice among six rejects 0.
  expect_same_as_plain(network_of(4, []), [], 1, rng_about_to_draw(0))
}
