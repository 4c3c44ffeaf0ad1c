import ./helpers { TwoOrMore }
import ./plain
import ./standard

fn expect_same_as_plain(hand_size: TwoOrMore, budgets: [Int], seed: u64) {
  start = standard.pairwise(hand_size)
  var walks = List.filled_by(budgets.size, n => Walk.new(start, budgets[n], random.stream(seed, n)))
  run(edit walks, hand_size)
  for number, walk in walks {
    expected = plain.finish_walk(start, budgets[number], random.stream(seed, number))
    expect walk.best == expected.best

    // A walk that stops inside a round may have carried on with its team.
    if budgets[number] % candidates_per_round == 0 {
      expect walk.current == expected.current and walk.rng.stand_in() == expected.rng.stand_in()
    }
  }
}

test "walks end as the plain version's do" (hand_size: TwoOrMore, budget: u8, seed: u64) {
  expect_same_as_plain(hand_size, [500, Int(budget) + 1, 250], seed)
}

test "more walks than there are seats end as the plain version's do" {
  set_time_limit(120s)
  expect_same_as_plain(
    each(3, 10, 14),
    List.filled_by(19, n => if n == 18 { 300 } else { 750 }),
    11,
  )
}

// That's why a candidate that's the same as its walk's tail needn't be run.
test "a walk starts with no comparator to prune" {
  for hand_size in 2..=16 {
    var tail = copy standard.pairwise(hand_size).comparators, rng = random.new(1)
    expect plain.Patterns.after(hand_size, [], edit rng).complete(edit tail, 0, edit rng)
    expect tail == standard.pairwise(hand_size).comparators
  }
}
