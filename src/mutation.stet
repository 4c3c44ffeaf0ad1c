// Random changes to the tails of a team's walks.
//
// The choices for all the seats are drawn together, and then the seats are visited one kind of
// mutation at a time, which spares the processor from guessing each one's kind.
import masks
import random { Rng }
import cpu/simd512
import ./generators { Generators }
import ./network { Comparator, HandSize, Wire, max_hand_size }
import ./seats {
  Seat, Seats, Small, Smalls, each_seat, pop_seat, seat_count, seat_if, seats_where, smalls,
}
import ./tails { Step, Tail, has_size, max_tail_size, size_of }

// The kinds of mutation, as a draw numbers them. They aren't a variant, since they go in vectors.
const remove = 0
const insert = 1
const rewire = 2
const move = 3
const cross = 4
const swap_wires = 5
const kind_count = 6
const unchanged = kind_count

// One candidate in this many may be a comparator longer than the best, to get out of a dead end.
const uphill_odds = 50

// One mutation for each seat, at the position `at`. Its kind decides what the other two mean:
// - insert and swap_wires: a wire, and the number of another among the rest.
// - rewire: the side that's kept, and the number of the new wire among the rest.
// - move and cross: `first` is the other position.
type Mutations {
  kind: [u8; seat_count] = [0; seat_count],
  at: [u8; seat_count] = [0; seat_count],
  first: [u8; seat_count] = [0; seat_count],
  second: [u8; seat_count] = [0; seat_count],
}

// How to make each seat's next candidate: one mutation or two, which leave it with this size.
pub type Plans {
  turns: [Mutations; 2] = [Mutations {}; 2],
  pub readonly sizes: Smalls = [0; seat_count],
  pub readonly may_go_uphill: Seats = 0,
}

pub fn Plans.new() -> Plans { Plans {} }

pub simd fn Plans.draw(edit self, tail_sizes: Smalls, hand_size: HandSize, edit rngs: Generators) {
  require hand_size >= 2
  claim every seat in 0..seat_count { @suits(seat, tail_sizes[seat]) }

  simd512.enable()
  var guesser = rngs.load(), doubts: u64 = 0
  @draw_by(tail_sizes, hand_size, bounds => guesser.guess_below(bounds, edit doubts))
  if doubts == 0 { rngs = guesser } else { @draw_exactly(tail_sizes, hand_size, edit rngs) }
}

fn Plans.draw_exactly(edit self, tail_sizes: Smalls, hand_size: HandSize, edit rngs: Generators) {
  claim every seat in 0..seat_count { @suits(seat, tail_sizes[seat]) }

  @draw_by(tail_sizes, hand_size, bounds => rngs.below(bounds))
}

// A seat that doesn't need one of the choices gives it a bound of 0.
inline fn Plans.draw_by(
  edit self,
  tail_sizes: Smalls,
  hand_size: HandSize,
  below: fn(Smalls) -> Smalls,
) {
  (wires, other_wires) = (Small(hand_size), Small(hand_size - 1))
  var sizes = smalls(seat => tail_sizes[seat])
  extra = below(smalls(_ => 2))
  for turn in 0..2 {
    invariant every seat in 0..seat_count {
      @suits_so_far(turn, seat, tail_sizes[seat], sizes[seat])
    }

    // An empty tail always gets an insertion, with no draw for its position or its kind.
    positions = smalls(seat => if extra[seat] >= u64(turn) { sizes[seat] } else { 0 })
    at = below(positions)
    drawn = below(smalls(seat => if positions[seat] != 0 { kind_count } else { 0 }))
    kind = smalls(seat => {
      if extra[seat] < u64(turn) {
        unchanged
      } else if sizes[seat] == 0 {
        insert
      } else {
        drawn[seat]
      }
    })

    first = below(smalls(seat => first_bound(kind[seat], wires, positions[seat])))
    second = below(smalls(seat => if chooses_other_wire(kind[seat]) { other_wires } else { 0 }))

    prove every seat in 0..seat_count { fits(kind[seat], at[seat], first[seat], sizes[seat]) }
    spec before = sizes
    @turns[turn].set(kind, at, first, second)
    sizes =
      smalls(seat => Small(sizes[seat] + u64(kind[seat] == insert) - u64(kind[seat] == remove)))
    prove every seat in 0..seat_count { @turns[turn].suits(seat, before[seat]) }
    prove every seat in 0..seat_count { sizes[seat] == @turns[turn].size_after(seat, before[seat]) }
  }

  uphill = below(smalls(_ => uphill_odds))
  @may_go_uphill = seats_where(seat => uphill[seat] == 0)
  @sizes = sizes
}

inline fn Mutations.set(edit self, kind: Smalls, at: Smalls, first: Smalls, second: Smalls) {
  claim every seat in 0..seat_count {
    @kind[seat] == kind[seat] and @at[seat] == at[seat] and @first[seat] == first[seat]
  }

  for seat in 0..seat_count { @kind[seat] = u8(kind[seat]) }
  for seat in 0..seat_count { @at[seat] = u8(at[seat]) }
  for seat in 0..seat_count { @first[seat] = u8(first[seat]) }
  for seat in 0..seat_count { @second[seat] = u8(second[seat]) }
}

inline fn first_bound(kind: Small, wires: Small, positions: Small) -> Small {
  if (kind == insert) | (kind == swap_wires) { return wires }
  if kind == rewire { 2 } else if kind == remove { 0 } else { positions }
}

inline fn chooses_other_wire(kind: Small) -> Bool {
  (kind == insert) | (kind == swap_wires) | (kind == rewire)
}

// Mutates these seats' tails, after which they may no longer sort.
pub simd fn Plans.apply(self, seats: Seats, edit candidates: [Tail; seat_count]) {
  spec before = old candidates
  proved require every seat in 0..seat_count {
    has_size(before[seat], size_of(before[seat]))
      and size_of(before[seat]) + 2 <= max_tail_size
      and @suits(seat, size_of(before[seat]))
  }

  claim every seat in 0..seat_count {
    if has_bit(seats, seat) {
      has_size(candidates[seat], @sizes[seat])
    } else {
      candidates[seat] == before[seat]
    }
  }

  simd512.enable()
  for done, turn in @turns {
    invariant every seat in 0..seat_count {
      if has_bit(seats, seat) {
        has_size(candidates[seat], size_of(candidates[seat]))
          and @suits_so_far(done, seat, size_of(before[seat]), size_of(candidates[seat]))
      } else {
        candidates[seat] == before[seat]
      }
    }

    turn.apply(seats, edit candidates)
  }
}

inline fn Mutations.apply(self, seats: Seats, edit candidates: [Tail; seat_count]) {
  spec before = old candidates
  proved require every seat in 0..seat_count {
    if has_bit(seats, seat) {
      has_size(before[seat], size_of(before[seat]))
        and size_of(before[seat]) < max_tail_size
        and @suits(seat, size_of(before[seat]))
    }
  }

  claim @has_applied(seats, before, candidates)

  @remove_from(seats & @seats_with(remove), edit candidates)
  @insert_into(seats & @seats_with(insert), edit candidates)
  each_seat(seats & @seats_with(rewire), seat => {
    invariant @has_applied(seats, before, candidates)

    tails.rewire(edit candidates[seat], @at[seat], @first[seat], Wire(@second[seat]))
  })

  each_seat(seats & @seats_with(move), seat => {
    tails.move(edit candidates[seat], @at[seat], @first[seat])
  })

  each_seat(seats & @seats_with(cross), seat => {
    invariant @has_applied(seats, before, candidates)

    tails.cross(edit candidates[seat], @at[seat], @first[seat])
  })

  @swap_wires_of(seats & @seats_with(swap_wires), edit candidates)
}

inline fn Mutations.remove_from(self, seats: Seats, edit candidates: [Tail; seat_count]) {
  spec before = old candidates
  proved require every seat in 0..seat_count {
    if has_bit(seats, seat) {
      has_size(before[seat], size_of(before[seat])) and @at[seat] < size_of(before[seat])
    }
  }

  claim are_resized(seats, 0, -1, before, candidates)

  var waiting = seats
  while waiting != 0 {
    invariant every seat in 0..seat_count { has_bit(seats, seat) or not has_bit(waiting, seat) }

    // Each seat loses a comparator exactly once.
    invariant are_resized(seats, waiting, -1, before, candidates)

    seat = pop_seat(edit waiting)
    tails.remove(edit candidates[seat], @at[seat])
  }
}

inline fn Mutations.insert_into(self, seats: Seats, edit candidates: [Tail; seat_count]) {
  spec before = old candidates
  proved require every seat in 0..seat_count {
    if has_bit(seats, seat) {
      has_size(before[seat], size_of(before[seat]))
        and @at[seat] <= size_of(before[seat]) < max_tail_size
    }
  }

  claim are_resized(seats, 0, 1, before, candidates)

  var waiting = seats
  while waiting != 0 {
    invariant every seat in 0..seat_count { has_bit(seats, seat) or not has_bit(waiting, seat) }
    invariant are_resized(seats, waiting, 1, before, candidates)

    seat = pop_seat(edit waiting)
    tails.insert(edit candidates[seat], @at[seat], @pair(seat))
  }
}

inline fn Mutations.seats_with(self, kind: u8) -> Seats {
  claim every seat in 0..seat_count { has_bit(result, seat) == (@kind[seat] == kind) }

  masks.bitmask_x16(seat => @kind[seat] == kind)
}

inline fn Mutations.pair(self, seat: Int) -> Step {
  tails.step_to_other(Wire(@first[seat]), Wire(@second[seat]))
}

// Swapping two wires can leave a comparator upside down. Swapping its own two from there on turns
// it over and makes up for that, but may upset a later one. The seats take turns, to overlap their
// work.
inline fn Mutations.swap_wires_of(self, seats: Seats, edit candidates: [Tail; seat_count]) {
  claim keep_sizes(seats, old candidates, candidates)

  var tangled: Seats = 0, upside_down = [u8(0); seat_count]
  each_seat(seats, seat => {
    invariant tangled & ~seats == 0 and keep_sizes(seats, old candidates, candidates)

    upside_down[seat] = u8(tails.swap_wires(edit candidates[seat], @at[seat], @pair(seat)))
    tangled |= seat_if(upside_down[seat] < max_tail_size, seat)
  })

  while tangled != 0 {
    invariant tangled & ~seats == 0 and keep_sizes(seats, old candidates, candidates)

    each_seat(replace(edit tangled, 0), seat => {
      invariant tangled & ~seats == 0 and keep_sizes(seats, old candidates, candidates)

      at = upside_down[seat]
      upside_down[seat] = u8(tails.swap_wires(edit candidates[seat], at, candidates[seat][at]))
      tangled |= seat_if(upside_down[seat] < max_tail_size, seat)
    })
  }
}

// Puts the comparators in layers, with some put off at random, so that cutting the sequence gives a
// different head each time. Two that share a wire keep their order, so it does the same as before.
pub fn shuffle_layers(comparators: [Comparator], edit rng: Rng) -> List<Comparator> {
  claim result.size == comparators.size

  var depths = [0; max_hand_size], layers = List.filled(comparators.size, 0)
  var starts = List.filled(2 * comparators.size + 1, 0)
  for position, comparator in comparators {
    delay = Int(rng.below(4) == 0)
    depth = max(depths[comparator.low], depths[comparator.high]) + 1 + delay
    depths[comparator.low] = depth
    depths[comparator.high] = depth
    layers[position] = depth
    starts[depth] += 1
  }

  // This is a counting sort, which turns each layer's size into where it starts.
  var total = 0, layered = copy comparators
  for edit start in starts { total += replace(edit start, total) }
  for position, layer in layers {
    layered[starts[layer]] = comparators[position]
    starts[layer] += 1
  }

  layered
}

// The seat's mutations stay inside a tail of this size, and leave it with the planned size.
pub spec fn Plans.suits(self, seat: Seat, size: Int) -> Bool {
  claim if result { @sizes[seat] <= size + 2 }

  @suits_so_far(2, seat, size, @sizes[seat])
}

spec fn Plans.suits_so_far(self, turn_count: Int, seat: Seat, size: Int, size_now: Int) -> Bool {
  (first, second) = (@turns[0], @turns[1])
  between = first.size_after(seat, size)
  if turn_count <= 0 { return size_now == size }
  if turn_count == 1 { return first.suits(seat, size) and size_now == between }
  first.suits(seat, size)
    and second.suits(seat, between)
    and size_now == second.size_after(seat, between)
}

spec fn Mutations.suits(self, seat: Seat, size: Int) -> Bool {
  fits(@kind[seat], @at[seat], @first[seat], size)
}

spec fn Mutations.size_after(self, seat: Seat, size: Int) -> Int {
  size + Int(@kind[seat] == insert) - Int(@kind[seat] == remove)
}

spec fn fits(kind: Int, at: Int, first: Int, size: Int) -> Bool {
  if kind == insert or kind == unchanged { return at <= size }
  at < size and (first < size or (kind != move and kind != cross))
}

// Each of the seats has the size that its mutation leads to, and the others are as they were.
spec fn Mutations.has_applied(
  self,
  seats: Seats,
  before: [Tail; seat_count],
  after: [Tail; seat_count],
) -> Bool {
  every seat in 0..seat_count {
    if has_bit(seats, seat) {
      has_size(after[seat], @size_after(seat, size_of(before[seat])))
    } else {
      after[seat] == before[seat]
    }
  }
}

spec fn keep_sizes(seats: Seats, before: [Tail; seat_count], after: [Tail; seat_count]) -> Bool {
  every seat in 0..seat_count {
    if has_bit(seats, seat) {
      tails.keeps_size(before[seat], after[seat], 0)
    } else {
      after[seat] == before[seat]
    }
  }
}

// Each of the seats has changed in size by this much, apart from those that are still waiting.
spec fn are_resized(
  seats: Seats,
  waiting: Seats,
  change: Int,
  before: [Tail; seat_count],
  after: [Tail; seat_count],
) -> Bool {
  every seat in 0..seat_count {
    if has_bit(seats, seat) and not has_bit(waiting, seat) {
      has_size(after[seat], size_of(before[seat]) + change)
    } else {
      after[seat] == before[seat]
    }
  }
}
