// Runs walks on one core. They take turns to sit in a team for a round, and the team's walks try
// their candidates in step. Nothing that a walk does depends on the others in its team.
import masks
import random { Rng }
import cpu/simd512
import ./batches { batch_size }
import ./candidates { Candidates }
import ./generators { Generators }
import ./mutation { Plans }
import ./network { Comparator, HandSize, Network }
import ./outputs { Outputs, Pattern }
import ./seats {
  Seat, Seats, Small, Smalls, Words, each_seat, has_seat, pop_seat, seat_count, seat_if, smalls,
}
import ./standard
import ./tails { Tail, has_size }

const candidates_per_round = 250

// The head is this much of the network. A short one leaves many patterns to test, and a long one
// leaves little to change.
const min_head_percent = 30
const max_head_percent = 60

// A candidate may be mended to this far over its limit, since pruning can bring it back.
const mending_slack = 2

// A walk is at most one comparator over the standard network's 63, and its head takes at least 19
// of those 64. So a round starts with a tail of at most this many, and can go uphill by one.
// `tails.longest_candidate` follows from this and `mending_slack`.
const longest_start = 45

// Every comparator of `current` swaps something on some input. Its first `cut` are this round's
// head. One that has run out of candidates may have drifted below its best, with its team.
pub type Walk {
  pub readonly best: List<Comparator>,
  current: List<Comparator>,
  cut: Size = 0,
  candidates_left: Int,
  rng: Rng,
}
  claim @best.size <= standard.max_size and @current.size <= standard.max_size + 1
  claim @candidates_left <= 0 or @best.size <= @current.size

pub fn Walk.new(start: Network, candidates: Int, rng: Rng) -> Walk {
  proved require start.comparators.size <= standard.max_size

  Walk { best: start.comparators, current: start.comparators, candidates_left: candidates, rng }
}

type Team {
  candidates: Candidates = Candidates.new(),
  tails: [Tail; seat_count] = [tails.empty; seat_count],
  rngs: Generators = Generators.new(),
  tail_sizes: Smalls = [0; seat_count],
  // The size of tail that would tie with the walk's best.
  best_sizes: [Int; seat_count] = [0; seat_count],
  // The longest that the candidate may be, once it's pruned.
  limits: Smalls = [0; seat_count],
  plans: Plans = Plans.new(),
  // The index of each seat's walk.
  seated: List<Int> = [],
  outputs: Outputs,
  patterns: List<Pattern> = [],
  hand_size: HandSize,
}
  claim every seat in 0..seat_count {
    has_size(@tails[seat], @tail_sizes[seat])
      and @tail_sizes[seat] <= longest_start + 1
      and @best_sizes[seat] <= longest_start
  }

// Runs the walks until they have no candidates left.
pub fn run(edit walks: [Walk], hand_size: HandSize) {
  require hand_size >= 2

  var team = Team { outputs: Outputs.new(hand_size), hand_size }, waiting = Deque<Int>()
  for index in 0..walks.size {
    invariant are_ready(waiting.stand_in(), walks)
      and every other in waiting.stand_in() { other < index }

    if walks[index].candidates_left > 0 { waiting.push_back(index) }
  }

  while not waiting.is_empty() {
    invariant are_ready(waiting.stand_in(), walks)

    team.seated.clear()
    while team.seated.size < seat_count and waiting.pop_front() is some(index) {
      invariant are_ready(team.seated + waiting.stand_in(), walks)

      team.seated.push(index)
    }

    team.run_round(edit walks)
    for seat, index in team.seated {
      invariant are_ready(waiting.stand_in(), walks)
      invariant every later in team.seated[seat..] { not waiting.stand_in().has(later) }

      if walks[index].candidates_left > 0 { waiting.push_back(index) }
    }
  }
}

fn Team.run_round(edit self, edit walks: [Walk]) {
  proved require @seated.size <= seat_count and are_ready(@seated, walks)
  claim is_permutation(@seated, old @seated)
  claim every index in 0..walks.size {
    @seated.has(index) or walks[index].candidates_left == (old walks)[index].candidates_left
  }

  var most_left = 0
  for seat, index in @seated {
    invariant every earlier in @seated[..seat] { has_short_tail(walks[earlier]) }

    walks[index].choose_head()
    most_left = max(most_left, walks[index].candidates_left)
  }

  // Neighboring seats run their tails together, for as long as the longest takes.
  @seated.sort_by(index => walks[index].current.size - walks[index].cut)
  spec seated = @seated
  for seat in 0..@seated.size { @sit(Seat(seat), edit walks[@seated[seat]]) }

  for tried in 0..min(most_left, candidates_per_round) {
    // This is what bounds each walk's size at the end of the round, and so its next tail.
    invariant every s in 0..seated.size {
      is_in_step(walks[seated[s]], @tail_sizes[s], @best_sizes[s], tried)
    }

    var better = @try_candidates()
    while better != 0 {
      invariant every s in 0..seat_count {
        @best_sizes[s] <= longest_start
          and (not has_bit(better, s) or @tail_sizes[s] < @best_sizes[s])
      }

      invariant every s in 0..seated.size {
        is_in_step(
          walks[seated[s]],
          @tail_sizes[s],
          @best_sizes[s],
          if has_bit(better, s) { none } else { tried + 1 },
        )
      }

      seat = pop_seat(edit better)

      // A walk whose candidates have run out carries on with its team, but finds nothing more.
      edit walk = walks[@seated[seat]]
      if tried < walk.candidates_left {
        walk.best = walk.current[..walk.cut]
        tails.unpack(@tails[seat], edit walk.best)
        @best_sizes[seat] = Int(@tail_sizes[seat])
      }
    }
  }

  for seat, index in @seated {
    invariant every s in seat..seated.size {
      is_in_step(walks[seated[s]], @tail_sizes[s], @best_sizes[s], candidates_per_round)
    }

    edit walk = walks[index]
    walk.current.truncate(walk.cut)
    tails.unpack(@tails[seat], edit walk.current)
    walk.rng = @rngs.get(Seat(seat))
    walk.candidates_left -= candidates_per_round
  }
}

fn Walk.choose_head(edit self) {
  claim @candidates_left == old @candidates_left
  claim if @candidates_left > 0 { has_short_tail(self) }

  @current = mutation.shuffle_layers(@current, edit @rng)
  @cut = @current.size * @rng.between(min_head_percent, max_head_percent) / 100
}

fn Team.sit(edit self, seat: Seat, edit walk: Walk) {
  proved require has_short_tail(walk)
  claim has_short_tail(walk) and walk.candidates_left == old walk.candidates_left
  claim is_in_step(walk, @tail_sizes[seat], @best_sizes[seat], 0)
  claim @seated == old @seated
  claim every other in 0..seat_count {
    other == seat
      or (@tail_sizes[other] == (old @tail_sizes)[other]
        and @best_sizes[other] == (old @best_sizes)[other])
  }

  // The patterns are shuffled, so that a bad tail fails early. Within a batch, order doesn't
  // matter.
  @outputs.find(walk.current[..walk.cut], batch_size, edit @patterns)
  walk.rng.shuffle(edit @patterns)
  @candidates.set_patterns(seat, @patterns, @hand_size)

  @tails[seat] = tails.pack(walk.current[walk.cut..])
  @tail_sizes[seat] = Small(walk.current.size - walk.cut)
  @best_sizes[seat] = walk.best.size - walk.cut
  @rngs.set(seat, walk.rng)
}

// Tries one candidate for each walk, and returns the seats whose tails now beat their best.
simd fn Team.try_candidates(edit self) -> Seats {
  claim @seated == old @seated and @best_sizes == old @best_sizes
  claim are_reported(result, old @tail_sizes, @tail_sizes, @best_sizes)
  claim every seat in 0..seat_count {
    @tail_sizes[seat] <= max((old @tail_sizes)[seat], @best_sizes[seat] + 1)
  }

  simd512.enable()
  @plans.draw(@tail_sizes, @hand_size, edit @rngs)
  @limits = smalls(seat => {
    (uphill, level) = (Small(@best_sizes[seat] + 1), @tail_sizes[seat])
    if has_seat(@plans.may_go_uphill, seat) { uphill } else { level }
  })

  @candidates.sizes = @plans.sizes
  @candidates.rooms = smalls(seat => {
    Small(max(@limits[seat] + mending_slack, @plans.sizes[seat]) - @plans.sizes[seat])
  })

  for seat in 0..seat_count { @candidates.tails[seat] = @tails[seat] }
  seated = Seats((1 << @seated.size) - 1)
  @plans.apply(seated, edit @candidates.tails)

  // A tail that came out the same would sort, and would have nothing to prune.
  var changed: Seats = 0
  for seat in 0..seat_count {
    invariant every s in 0..seat_count { has_bit(seated, s) or not has_bit(changed, s) }

    differences = masks.bitmask_x64(k => @candidates.tails[seat][k] != @tails[seat][k])
    changed |= seat_if(differences != 0, seat)
  }

  @accept(@candidates.complete(changed, edit @rngs))
}

// Moves to each candidate that's within its limit once it's pruned of the comparators that never
// swapped anything. Returns the seats whose tails now beat their best.
inline fn Team.accept(edit self, sorting: Seats) -> Seats {
  proved require every seat in 0..seat_count {
    if has_bit(sorting, seat) {
      has_size(@candidates.tails[seat], @candidates.sizes[seat])
        and @limits[seat] <= longest_start + 1
    }
  }

  claim @seated == old @seated and @best_sizes == old @best_sizes
  claim are_reported(result, old @tail_sizes, @tail_sizes, @best_sizes)
  claim every seat in 0..seat_count {
    @tail_sizes[seat] <= max((old @tail_sizes)[seat], (old @limits)[seat])
  }

  var accepted: Seats = 0
  each_seat(sorting, seat => {
    invariant every s in 0..seat_count {
      if has_bit(accepted, s) {
        has_bit(sorting, s) and @candidates.needed(s).count_ones() <= @limits[s]
      }
    }

    accepted |= seat_if(@candidates.needed(seat).count_ones() <= Int(@limits[seat]), seat)
  })

  var idle = [u64(0); seat_count], pruning: Seats = 0, better: Seats = 0
  var waiting = accepted
  while waiting != 0 {
    invariant every seat in 0..seat_count { has_bit(accepted, seat) or not has_bit(waiting, seat) }
    invariant is_pruned_but_for(idle, pruning, @tails, @tail_sizes)
    invariant every s in 0..seat_count { @tail_sizes[s] <= longest_start + 1 }
    invariant every s in 0..seat_count {
      if has_bit(better | pruning, s) { not has_bit(waiting, s) }
    }

    invariant every s in 0..seat_count { @tail_sizes[s] <= max((old @tail_sizes)[s], @limits[s]) }

    seat = pop_seat(edit waiting)
    @tails[seat] = @candidates.tails[seat]
    positions = tails.positions(@candidates.tails[seat])
    needed = @candidates.needed(seat) & positions
    @tail_sizes[seat] = Small(needed.count_ones())
    idle[seat] = positions & ~needed
    proof counts_add_up(positions, @candidates.needed(seat), @candidates.sizes[seat])
    pruning |= seat_if(idle[seat] != 0, seat)
    better |= seat_if(needed.count_ones() < @best_sizes[seat], seat)
  }

  prune(pruning, edit idle, edit @tails, proof_only(@tail_sizes))
  better
}

// Removes each seat's idle comparators. The seats take turns, to overlap their work.
inline fn prune(
  seats: Seats,
  edit idle: Words,
  edit all: [Tail; seat_count],
  sizes: ProofOnly<Smalls>,
) {
  proved require is_pruned_but_for(idle, seats, all, sizes)
  claim every seat in 0..seat_count { has_size(all[seat], sizes[seat]) }

  var pruning = seats
  while pruning != 0 {
    invariant is_pruned_but_for(idle, pruning, all, sizes)

    var waiting = replace(edit pruning, 0)
    while waiting != 0 {
      invariant is_pruned_but_for(idle, pruning | waiting, all, sizes)
      invariant every s in 0..seat_count { not has_bit(waiting, s) or not has_bit(pruning, s) }

      seat = pop_seat(edit waiting)
      proof one_fewer_idle(idle[seat], sizes[seat] + idle[seat].count_ones())
      tails.remove(edit all[seat], u8(idle[seat].trailing_zeros()))
      idle[seat] = masks.clear_first_set_bit(idle[seat]) >> 1
      pruning |= seat_if(idle[seat] != 0, seat)
    }
  }
}

// These are different walks, and each has candidates left.
spec fn are_ready(indexes: [Int], walks: [Walk]) -> Bool {
  indexes.all_distinct(index => index)
    and every index in indexes { 0 <= index < walks.size and walks[index].candidates_left > 0 }
}

spec fn has_short_tail(walk: Walk) -> Bool {
  walk.cut <= walk.current.size and walk.best.size <= walk.current.size <= walk.cut + longest_start
}

// A seat's sizes agree with its walk's. Its tail is no shorter than the best, if the walk had the
// budget for all that were tried. That's none while a shorter tail is waiting to be recorded.
spec fn is_in_step(walk: Walk, tail_size: Int, best_size: Int, tried: Int?) -> Bool {
  walk.cut <= walk.current.size
    and walk.best.size == walk.cut + best_size
    and walk.cut + tail_size <= standard.max_size + 1
    and (tried is not some(count) or count > walk.candidates_left or best_size <= tail_size)
}

// These seats beat their best, and they include every one that has just come to.
spec fn are_reported(seats: Seats, before: Smalls, after: Smalls, best: [Int; seat_count]) -> Bool {
  every seat in 0..seat_count {
    if has_bit(seats, seat) {
      after[seat] < best[seat]
    } else {
      after[seat] >= min(before[seat], best[seat])
    }
  }
}

// Each tail will have its size once its idle comparators are gone, and just these seats have any.
spec fn is_pruned_but_for(
  idle: Words,
  seats: Seats,
  all: [Tail; seat_count],
  sizes: Smalls,
) -> Bool {
  every seat in 0..seat_count {
    size = sizes[seat] + idle[seat].count_ones()
    has_size(all[seat], size)
      and 64 - idle[seat].leading_zeros() <= size
      and has_bit(seats, seat) == (idle[seat] != 0)
  }
}

proof fn counts_add_up(positions: u64, needed: u64, size: Int) {
  require 0 <= size <= 64, every k in 0..64 { has_bit(positions, k) == (k < size) }
  claim (needed & positions).count_ones() <= needed.count_ones() by bits
  claim (needed & positions).count_ones() + (positions & ~(needed & positions)).count_ones()
    == size by bits
  claim 64 - (positions & ~(needed & positions)).leading_zeros() <= size by bits
}

proof fn one_fewer_idle(idle: u64, size: Int) {
  require idle != 0, 64 - idle.leading_zeros() <= size <= 64
  claim idle.trailing_zeros() < size by bits
  claim (masks.clear_first_set_bit(idle) >> 1).count_ones() == idle.count_ones() - 1 by bits
  claim 64 - (masks.clear_first_set_bit(idle) >> 1).leading_zeros() <= size - 1 by bits
}
