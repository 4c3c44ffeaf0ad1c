import ./helpers { network_of, plain_deal }
import ./network { HandSize }
import ./reference
import ./standard

// The plain version deals and sorts one hand at a time.
fn plain_compare(network: Network, hand_count: HandCount, seed: u64) -> Tally {
  size = network.hand_size
  var tally = Tally {}
  for run in 0..hand_count.ceil_div(hands_per_run) {
    var pool = copy dealing.tile_set, rng = random.stream(seed, run)
    for _ in 0..min(hand_count - run * hands_per_run, hands_per_run) {
      plain_deal(edit pool, size, edit rng)
      var by_network = copy pool[..size], by_insertion = copy pool[..size]
      reference.run(network, edit by_network)
      reference.insertion_sort(edit by_insertion)
      if by_network != by_insertion { fail Mismatch { hand: pool[..size] } }

      has_duplicates = by_network.chunks_by(tile => tile).size < size
      tally.add(Tally { hands: 1, with_duplicates: Int(has_duplicates) })
    }
  }

  tally
}

type FewHands = Int where 0 <= it <= 300

test "it counts what the plain version does" (hand_size: HandSize, count: FewHands, seed: u64) {
  network = standard.pairwise(hand_size)
  expect compare(network, count, seed) == plain_compare(network, count, seed)
}

test "it counts what the plain version does, over several runs and groups" {
  (network, count) = (standard.pairwise(4), each(10_001, 91_234))
  expect compare(network, count, 5) == plain_compare(network, count, 5)
}

test "it fails on the same hand as the plain version" {
  // Without one of its comparators, this goes wrong anywhere from often to hardly ever.
  var comparators = copy standard.pairwise(12).comparators
  comparators.remove(each(0, 20, 26, 30, 40))
  network = Network { hand_size: 12, comparators }
  _ = plain_compare(network, 20_000, 3) catch e {
    expect compare(network, 20_000, 3) fails Mismatch { hand: e.hand }
    return
  }

  panic("the network passed")
}

test "it tries as many hands as it's asked to" {
  count = each(0, 1, 9_999, 10_000, 20_001, 80_000, 80_001)
  expect compare(standard.pairwise(3), count, 1).hands == count
}

test "duplicates come up as often as in a real deal" {
  // A hand of 14 has no pair with probability C(53, 14) * 2^14 / C(106, 14), which is 37.3%.
  expect 6100 < compare(standard.pairwise(14), 10_000, 1).with_duplicates < 6500
  expect compare(standard.pairwise(1), 1000, 1).with_duplicates == 0
}

test "a network that doesn't sort is caught, with a hand that shows it" (seed: u64) {
  // This goes wrong only if the last tile is the smallest.
  _ = compare(network_of(3, [(0, 1), (1, 2)]), 30_000, seed) catch e {
    expect e.hand[2] < min(e.hand[0], e.hand[1])
    return
  }

  panic("the network passed")
}
