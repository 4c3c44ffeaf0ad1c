import ./plain
import ./zero_one

// This is several rounds, and quick enough to run on many inputs.
type SmallBudget = Int where 0 <= it <= 800

test "with no budget, it returns the standard network" (hand_size: HandSize, seed: u64) {
  expect search(hand_size, 0, seed) == standard.pairwise(hand_size)
}

test "what it finds sorts, and is no longer than the standard network" (
  hand_size: HandSize,
  budget: SmallBudget,
  seed: u64,
) {
  found = search(hand_size, budget, seed)
  expect zero_one.verify(found) succeeds
  expect found.hand_size == hand_size
  expect found.comparators.size <= standard.pairwise(hand_size).comparators.size
}

test "a larger budget gives the same network or a shorter one" (seed: u64, budget: SmallBudget) {
  (less, more) = (search(9, budget, seed), search(9, budget + 777, seed))
  expect more == less or more.comparators.size < less.comparators.size
}

test "the same seed gives the same network, and another seed another" {
  expect search(9, 5000, 1) == search(9, 5000, 1)
  expect search(9, 5000, 1) != search(9, 5000, 2)
}

test "walks side by side give what they would one at a time" {
  set_time_limit(120s)
  start = standard.pairwise(9)
  in_turn = [
    plain.walk(start, 50_000, random.stream(7, 0)),
    plain.walk(start, 50_000, random.stream(7, 1)),
    plain.walk(start, 123, random.stream(7, 2)),
  ]

  // The first two tie, so this also shows which of them wins.
  expect in_turn[0] != in_turn[1] and in_turn[..2].all(found => found.comparators.size == 25)
  for cores in 1..=4 { expect search(9, 100_123, 7, cores) == in_turn[0] }
}
