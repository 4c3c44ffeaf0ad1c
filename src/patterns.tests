import ./helpers { network_of }
import ./network { Network }
import ./standard
import ./zero_one

// The plain versions run every input, so their hands are kept small enough to be quick. Ten tiles
// can still fill four batches.
type SmallHand = Int where 1 <= it <= 10
type Pairs = List<(u8, u8)> where it.size <= 40

fn sorts(hand_size: HandSize, comparators: [Comparator]) -> Bool {
  _ = zero_one.verify(Network { hand_size, comparators }) catch _ { return false }
  true
}

fn patterns_after(hand_size: HandSize, head: [Comparator], edit rng: Rng) -> Patterns {
  var outputs = Outputs.new(hand_size)
  Patterns.after(hand_size, head, edit outputs, edit rng)
}

test "with no room to mend, it agrees with the trusted check" (
  hand_size: HandSize,
  cut: u8,
  missing: u8?,
  seed: u8,
) {
  var comparators = copy standard.pairwise(hand_size).comparators, rng = random.new(seed)
  if missing is some(position) and hand_size > 1 {
    comparators.remove(Int(position) % comparators.size)
  }

  head = comparators[..Int(cut) % (comparators.size + 1)]
  var tail = copy comparators[head.size..]
  expect patterns_after(hand_size, head, edit rng).complete(edit tail, 0, edit rng)
    == sorts(hand_size, comparators)
}

test "any tail can be mended into one that sorts" (
  hand_size: SmallHand,
  head_pairs: Pairs,
  tail_pairs: Pairs,
  seed: u8,
) {
  head = network_of(hand_size, head_pairs).comparators
  var tail = copy network_of(hand_size, tail_pairs).comparators, rng = random.new(seed)
  expect patterns_after(hand_size, head, edit rng).complete(edit tail, max_tail_size, edit rng)
  expect sorts(hand_size, head + tail)
}

test "comparators that never swap are pruned" {
  needed = standard.pairwise(16).comparators
  var tail = needed[20..].flat_map(comparator => [comparator, comparator]), rng = random.new(1)
  expect patterns_after(16, needed[..20], edit rng).complete(edit tail, 0, edit rng)
  expect tail == needed[20..]
}
