// Searches for a short sorting network.
//
// The budget is spent on walks, which each start from the standard network and run side by side.
// A walk goes in rounds. Each round fixes the head of the current network and tries mutations of
// its tail, moving to any that sorts and is no longer.
//
// Nothing that a walk does depends on the budget, apart from when it stops, and each has its own
// random numbers. So a seed gives the same result on any number of cores, and a larger budget tries
// all that a smaller one does.
import parallel
import random
import ./network { Comparator, HandSize, Network }
import ./standard
import ./team { Walk }

// A number of candidates.
pub type Budget = Int where it >= 0

pub type CoreCount = Int where it >= 1

const candidates_per_walk = 50_000

// The walks are dealt out to the cores in equal shares, of at most this many.
const max_share = 64

// Returns the shortest network that it finds. Of those that tie, it's the earliest walk's. The
// number of cores decides only how the work is divided.
pub fn search(hand_size: HandSize, budget: Budget, seed: u64, cores: CoreCount = 1) -> Network {
  claim result.hand_size == hand_size
  claim result.comparators.size <= standard.pairwise(hand_size).comparators.size

  start = standard.pairwise(hand_size)
  if hand_size == 1 or budget == 0 { return start }

  walk_count = budget.ceil_div(candidates_per_walk)
  share_count = min(walk_count.ceil_div(max_share).round_up(cores), walk_count)
  shortest = parallel.fold(
    share_count,
    min(share_count, 16 * cores),
    start.comparators,
    (edit best, share) => {
      first = first_walk(share, share_count, walk_count)
      var walks = List.filled_by(first_walk(share + 1, share_count, walk_count) - first, index => {
        candidates = min(budget - (first + index) * candidates_per_walk, candidates_per_walk)
        Walk.new(start, candidates, random.stream(seed, first + index))
      })

      team.run(edit walks, hand_size)
      for walk in walks { keep_shorter(edit best, walk.best) }
    },
    (edit best, take later) => keep_shorter(edit best, later),
  )

  if shortest.size >= start.comparators.size { return start }

  // allow(slow-guard): the wires are checked just once for each search.
  Network { hand_size, comparators: shortest }
}

// A share has the walks from its own first up to the next share's.
fn first_walk(share: Int, share_count: Int, walk_count: Int) -> Int {
  require 0 <= share <= share_count, 1 <= share_count <= walk_count

  share * (walk_count / share_count) + min(share, walk_count % share_count)
}

// However many shares the cores call for, each walk is in exactly one, and they're in order.
pub proof fn shares_cover_the_walks(share_count: Int, walk_count: Int) {
  require 1 <= share_count <= walk_count
  claim first_walk(0, share_count, walk_count) == 0
  claim first_walk(share_count, share_count, walk_count) == walk_count
  claim every share in 0..share_count {
    first_walk(share, share_count, walk_count) < first_walk(share + 1, share_count, walk_count)
  }
}

fn keep_shorter(edit best: List<Comparator>, take other: List<Comparator>) {
  if other.size < best.size { best = other }
}
