import ./helpers { network_of }
import ./network { HandSize }
import ./standard

test "the set has two each of 53 tiles" {
  expect tile_set.size == 106
  expect tile_set.all(tile => tile_set.count(other => other == tile) == 2)
}

test "dealing keeps the set whole" (hand_size: HandSize, seed: u64) {
  var pool = copy tile_set, rng = random.new(seed)
  deal(edit pool, hand_size, edit rng)
  expect pool.sorted() == tile_set.sorted()
}

test "it tries as many hands as it's asked to" {
  count = each(0, 1, 9_999, 10_000, 20_001)
  expect compare(standard.pairwise(3), count, 1).hands == count
}

test "duplicates come up as often as in a real deal" {
  // A hand of 14 has no pair with probability C(53, 14) * 2^14 / C(106, 14), which is 37.3%.
  expect 6100 < compare(standard.pairwise(14), 10_000, 1).with_duplicates < 6500
  expect compare(standard.pairwise(1), 1000, 1).with_duplicates == 0
}

test "a network that doesn't sort is caught, with a hand that shows it" (seed: u64) {
  // This goes wrong only if the last tile is the smallest.
  _ = compare(network_of(3, [(0, 1), (1, 2)]), 30_000, seed) catch e {
    expect e.hand[2] < min(e.hand[0], e.hand[1])
    return
  }

  panic("the network passed")
}
