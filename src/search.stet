// Searches for a short sorting network.
//
// The budget is spent on walks, which each start from the standard network and run side by side.
// A walk goes in rounds. Each round fixes the head of the current network and tries mutations of
// its tail, moving to any that sorts and is no longer.
//
// Nothing that a walk does depends on the budget, apart from when it stops, and each has its own
// random numbers. So a seed gives the same result on any number of cores, and a larger budget tries
// all that a smaller one does.
import parallel
import random { Rng }
import ./mutation
import ./network { Comparator, HandSize, Network }
import ./outputs { Outputs }
import ./patterns { Patterns }
import ./standard

// A number of candidates.
pub type Budget = Int where it >= 0

const candidates_per_walk = 50_000
const candidates_per_round = 250

// The head is this much of the network. A short one leaves many patterns to test, and a long one
// leaves little to change.
const min_head_percent = 30
const max_head_percent = 60

// One candidate in this many may be a comparator longer than the best, to get out of a dead end.
const uphill_odds = 50

// A candidate may be mended to this far over its limit, since pruning can bring it back.
const mending_slack = 2

// The walks are divided into this many runs, for the cores to share.
const parallel_parts = 64

// Returns the shortest network that it finds. Of those that tie, it's the earliest walk's.
pub fn search(hand_size: HandSize, budget: Budget, seed: u64) -> Network {
  start = standard.pairwise(hand_size)
  if hand_size == 1 { return start }

  parallel.fold(
    budget.ceil_div(candidates_per_walk),
    parallel_parts,
    start,
    (edit best, number) => {
      candidates = min(budget - number * candidates_per_walk, candidates_per_walk)
      keep_shorter(edit best, walk(start, candidates, random.stream(seed, number)))
    },
    (edit best, take later) => keep_shorter(edit best, later),
  )
}

fn keep_shorter(edit best: Network, take other: Network) {
  if other.comparators.size < best.comparators.size { best = other }
}

type Walk { hand_size: HandSize, current: List<Comparator>, best: List<Comparator>, rng: Rng }

fn walk(start: Network, candidates: Budget, take rng: Rng) -> Network {
  var state = Walk {
    hand_size: start.hand_size,
    current: start.comparators,
    best: start.comparators,
    rng,
  }

  var outputs = Outputs.new(start.hand_size)
  for tried in 0..candidates by candidates_per_round {
    state.run_round(min(candidates - tried, candidates_per_round), edit outputs)
  }

  // allow(slow-guard): the wires are checked just once for each walk.
  Network { hand_size: start.hand_size, comparators: take state.best }
}

fn Walk.run_round(edit self, candidates: Budget, edit outputs: Outputs) {
  layered = mutation.shuffle_layers(@current, edit @rng)
  cut = layered.size * @rng.between(min_head_percent, max_head_percent) / 100
  head = layered[..cut]
  patterns = Patterns.after(@hand_size, head, edit outputs, edit @rng)

  var tail = copy layered[cut..], candidate = List<Comparator>()
  for _ in 0..candidates {
    candidate.clear()
    candidate.extend(tail)
    for _ in 0..@rng.between(1, 2) { mutation.mutate(edit candidate, @hand_size, edit @rng) }

    limit = if @rng.below(uphill_odds) == 0 { @best.size + 1 - cut } else { tail.size }
    sorts = patterns.complete(edit candidate, limit + mending_slack, edit @rng)
    if not sorts or candidate.size > limit { continue }
    swap(edit tail, edit candidate)
    if cut + tail.size < @best.size { @best = head + tail }
  }

  @current = head + tail
}
