// The search's fast test of a candidate, for all of a team's seats at once.
//
// Candidates that share a head differ only in their tails. So the head is run once on every
// zero-one input, and each tail is run on the distinct patterns that come out. That's the same as
// running the whole candidate on every input, but the 65,536 inputs of 16 tiles become a few
// hundred patterns.
//
// What becomes of one candidate can't be predicted. So each stage works out the set of seats that
// need the next, and no loop branches on a single seat's fate.
import masks
import cpu/simd512
import ./batches { Batch, Offset, Row, Rows, batch_size, max_pairs, offset_of, words_per_row }
import ./generators { Generators, max_skipped }
import ./network { HandSize, Wire, max_hand_size }
import ./outputs { Pattern }
import ./seats {
  Seat, Seats, Smalls, Words, each_seat, has_seat, pop_seat, seat_count, seats_where, smalls,
}
import ./tails { Step, Tail, has_size, high_wire, low_wire, max_tail_size }

// The processor loads these faster than it can shift them into a vector.
const position_bits: [u64; max_tail_size] = make_position_bits()

// A batch on its way through a tail, and the offsets of each of the tail's steps. Keeping the two
// together stops their addresses from clashing in the processor's cache.
type Bench {
  rows: Rows = [0; words_per_row * max_hand_size],
  lows: [Offset; max_tail_size] = [0; max_tail_size],
  highs: [Offset; max_tail_size] = [0; max_tail_size],
}

pub type Candidates {
  benches: [Bench; seat_count] = [Bench {}; seat_count],
  pub tails: [Tail; seat_count] = [tails.empty; seat_count],
  pub sizes: Smalls = [0; seat_count],
  // How many more comparators may be added to mend each tail.
  pub rooms: Smalls = [0; seat_count],
  // A position's bit is in one of these words if its comparator has swapped anything.
  swapped: [Row; seat_count] = [[0; words_per_row]; seat_count],
  misplaced: Words = [0; seat_count],
  batch_counts: [u16; seat_count] = [0; seat_count],
  batches: List<List<Batch>> = List.filled(seat_count, []),
}

pub fn Candidates.new() -> Candidates { Candidates {} }

pub fn Candidates.set_patterns(edit self, seat: Seat, patterns: [Pattern], hand_size: HandSize) {
  @batches[seat].clear()
  for chunk in patterns.chunks(batch_size) { @batches[seat].push(Batch.of(chunk, hand_size)) }
  @batch_counts[seat] = u16(@batches[seat].size)
}

// Runs these seats' tails on all their patterns, and mends each failure by adding comparators to
// the end. A seat is dropped at the first failure that there's no room to mend. Returns the others,
// whose tails now sort.
pub simd fn Candidates.complete(edit self, seats: Seats, edit rngs: Generators) -> Seats {
  proved require every seat in 0..seat_count {
    if has_bit(seats, seat) {
      has_size(@tails[seat], @sizes[seat])
        and @sizes[seat] + @rooms[seat] <= tails.longest_candidate
    }
  }

  claim only_grew(old self, self)
  claim every seat in 0..seat_count { has_bit(seats, seat) or not has_bit(result, seat) }

  simd512.enable()
  for seat, edit bench in @benches {
    for k in 0..max_tail_size { bench.lows[k] = offset_of(low_wire(@tails[seat][k])) }
    for k in 0..max_tail_size { bench.highs[k] = offset_of(high_wire(@tails[seat][k])) }
    @swapped[seat] = [0; words_per_row]
  }

  // What's added can't upset the earlier batches, since no comparator moves a sorted pattern.
  var running = seats, sorting: Seats = 0, batch: u16 = 0
  while running != 0 {
    invariant (running | sorting) & ~seats == 0

    @run(running, batch)
    if @find_misplaced(running, batch) { running &= ~@mend_or_drop(running, batch, edit rngs) }
    batch += 1
    finished = running & masks.bitmask_x16(seat => @batch_counts[seat] == batch)
    sorting |= finished
    running ^= finished
  }

  sorting
}

// Returns a bit for each position of a completed tail whose comparator swapped anything.
pub inline fn Candidates.needed(self, seat: Seat) -> u64 {
  [a, b, c, d] = @swapped[seat]
  a | b | c | d
}

// A comparator has to wait for the ones before it, so up to four tails take their steps in turn.
simd fn Candidates.run(edit self, seats: Seats, batch: u16) {
  simd512.enable()
  each_seat(seats, seat => batches.load(edit @benches[seat].rows, @batches[seat][batch].patterns))

  var rest = seats
  for _ in 0..seats.count_ones() / 4 { @run_next<4>(edit rest) }
  match rest.count_ones() {
    3 => @run_next<3>(edit rest)
    2 => @run_next<2>(edit rest)
    1 => @run_next<1>(edit rest)
    else => {}
  }
}

inline fn Candidates.run_next<n>(edit self, edit waiting: Seats) {
  var seats: [Seat; n] = [0; n], longest = 0, swapped = [[u64(0); words_per_row]; n]
  for j in 0..n {
    seats[j] = pop_seat(edit waiting)
    longest = max(longest, Int(@sizes[seats[j]]))
  }

  for position, bit in position_bits[..longest] {
    for j in 0..n {
      edit bench = @benches[seats[j]]
      batches.apply(
        edit bench.rows,
        bench.lows[position],
        bench.highs[position],
        bit,
        edit swapped[j],
      )
    }
  }

  for j in 0..n {
    for k in 0..words_per_row { @swapped[seats[j]][k] |= swapped[j][k] }
  }
}

// Returns whether any of the seats has a misplaced wire.
simd fn Candidates.find_misplaced(edit self, seats: Seats, batch: u16) -> Bool {
  simd512.enable()
  var all: u64 = 0
  each_seat(seats, seat => {
    @misplaced[seat] = batches.misplaced(@benches[seat].rows, @batches[seat][batch].sorted)
    all |= @misplaced[seat]
  })

  all != 0
}

// Mends the seats until each has sorted the batch or is dropped, and returns those that are
// dropped.
simd fn Candidates.mend_or_drop(
  edit self,
  seats: Seats,
  batch: u16,
  edit rngs: Generators,
) -> Seats {
  claim only_grew(old self, self)

  simd512.enable()
  var dropped: Seats = 0
  loop {
    counts = smalls(seat => u64(@misplaced[seat].count_ones()))
    unsorted = seats & ~dropped & seats_where(seat => counts[seat] != 0)

    // A comparator changes only two wires, so it can't put more than two right.
    hopeless = unsorted & seats_where(seat => counts[seat] > 2 * @rooms[seat])
    neighbors = unsorted & ~hopeless & seats_where(seat => {
      (counts[seat] == 2) & ((@misplaced[seat] & (@misplaced[seat] >> words_per_row)) != 0)
    })

    // Those two kinds wait until the end, when they can all be dealt with together.
    var mending = unsorted & ~hopeless & ~neighbors
    if mending == 0 {
      @mend_neighbors(neighbors, edit rngs)
      dropped |= @drop(hopeless, edit rngs)
      mending = hopeless & ~dropped
      if mending == 0 { return dropped }
    }

    @mend(mending, batch, edit rngs)
  }
}

// Adds a comparator to each seat's tail, chosen among the pairs of wires that are out of order.
simd fn Candidates.mend(edit self, seats: Seats, batch: u16, edit rngs: Generators) {
  claim only_grew(old self, self)

  simd512.enable()
  var pairs = [Step(0); max_pairs]
  each_seat(seats, seat => {
    edit rows = @benches[seat].rows
    count = batches.list_inversions(rows, @misplaced[seat], edit pairs)
    step = pairs[rngs.below_at(seat, count)]
    (low, high) = (offset_of(low_wire(step)), offset_of(high_wire(step)))
    var unused: Row = [0; words_per_row]
    batches.apply(edit rows, low, high, 0, edit unused)

    sorted = @batches[seat][batch].sorted
    batches.recheck(rows, sorted, low, edit @misplaced[seat])
    batches.recheck(rows, sorted, high, edit @misplaced[seat])
    @append(seat, step)
  })
}

// Where just two neighbors are misplaced, they're the only pair to choose, and that sorts the
// batch.
inline fn Candidates.mend_neighbors(edit self, seats: Seats, edit rngs: Generators) {
  claim only_grew(old self, self)

  rngs.advance(seat => has_seat(seats, seat))
  each_seat(seats, seat => {
    low = Wire(replace(edit @misplaced[seat], 0).trailing_zeros() / words_per_row)
    @append(seat, tails.step_between(low, Wire(low + 1)))
  })
}

// Mending would use up a hopeless seat's room, with one choice for each comparator, and those are
// skipped. Returns the seats that it could do that for. The rest have to be mended the long way.
simd fn Candidates.drop(self, seats: Seats, edit rngs: Generators) -> Seats {
  simd512.enable()
  skipping = seats & seats_where(seat => @rooms[seat] <= max_skipped)
  choices = smalls(seat => if has_seat(skipping, seat) { @rooms[seat] } else { 0 })
  if rngs.skip_choices(choices) { skipping } else { seats & seats_where(seat => @rooms[seat] == 0) }
}

// Adds a step that swaps something in the current batch.
inline fn Candidates.append(edit self, seat: Seat, step: Step) {
  proved require tails.joins_two_wires(step)
  claim only_grew(old self, self)

  position = @sizes[seat]
  @tails[seat][position] = step
  @benches[seat].lows[position] = offset_of(low_wire(step))
  @benches[seat].highs[position] = offset_of(high_wire(step))
  @swapped[seat][0] |= u64(1) << position
  @sizes[seat] += 1
  @rooms[seat] -= 1
}

fn make_position_bits() -> [u64; max_tail_size] {
  var bits = [u64(0); max_tail_size]
  for position, edit bit in bits { bit = u64(1) << position }
  bits
}

// Each tail keeps the size that's recorded for it, and has used up room for whatever it gained.
pub spec fn only_grew(before: Candidates, after: Candidates) -> Bool {
  every seat in 0..seat_count {
    after.sizes[seat] + after.rooms[seat] == before.sizes[seat] + before.rooms[seat]
      and (not has_size(before.tails[seat], before.sizes[seat])
        or has_size(after.tails[seat], after.sizes[seat]))
  }
}
