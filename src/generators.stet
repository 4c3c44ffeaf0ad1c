// A random number generator for each seat, side by side so that vector instructions advance them
// all at once. Each gives exactly the numbers that it would as an Rng.
import random { Rng }
import ./seats { Seat, Smalls, Words, seat_count, seats_where, smalls }
import ./xoshiro

// Every number up to 120, which is how many pairs 16 wires have, divides one of these. They're far
// below 2^64, so few draws are suspected for nothing.
const common_multiples: [u64; 4] = [
  67 * 71 * 73 * 89 * 97 * 101 * 113,
  64 * 9 * 25 * 7 * 11 * 17 * 19 * 31 * 53 * 59,
  8 * 81 * 5 * 49 * 13 * 23 * 29 * 37 * 43 * 47,
  2 * 41 * 61 * 79 * 83 * 103 * 107 * 109,
]

// The most choices that `skip_choices` skips for one seat.
pub const max_skipped = 3

// The four words of each seat's xoshiro256**.
pub type Generators { state: [Words; 4] }

pub fn Generators.new() -> Generators {
  var generators = Generators { state: [[0; seat_count]; 4] }
  for seat in 0..seat_count { generators.set(seat, random.new(seat)) }
  generators
}

pub inline fn Generators.get(self, seat: Seat) -> Rng {
  rng = Rng.from_stand_in((@state[0][seat], @state[1][seat], @state[2][seat], @state[3][seat]))
  rng else panic("a generator's state is never all zeros")
}

pub inline fn Generators.set(edit self, seat: Seat, rng: Rng) {
  (@state[0][seat], @state[1][seat], @state[2][seat], @state[3][seat]) = rng.stand_in()
}

// Copies the generators into registers. A plain copy would stay in memory.
pub inline fn Generators.load(self) -> Generators {
  var state = [[u64(0); seat_count]; 4]
  for word in 0..4 {
    for seat in 0..seat_count { state[word][seat] = @state[word][seat] }
  }

  Generators { state }
}

pub inline fn Generators.below_at(edit self, seat: Seat, bound: Int) -> Int {
  claim 0 <= result < bound

  var rng = @get(seat)
  number = rng.below(bound)
  @set(seat, rng)
  number
}

// Does `Rng.below` for each seat. One whose bound is 0 draws nothing, and gets 0.
pub fn Generators.below(edit self, bounds: Smalls) -> Smalls {
  claim are_below(result, bounds)

  smalls(seat => if bounds[seat] == 0 { 0 } else { u64(@below_at(seat, Int(bounds[seat]))) })
}

// A faster `below`. `Rng.below` multiplies a draw by its bound, and this uses just the draw's upper
// half. If a product is so near a whole number that the lower half could matter, this sets a bit of
// `doubts`, and then neither its answer nor the generators can be used.
//
// `Tables.deal` in dealing.stet has its own form of this trick, for speed. Its bound is the same in
// every lane and never 0, so it can test a whole hand's draws at once.
pub inline fn Generators.guess_below(edit self, bounds: Smalls, edit doubts: u64) -> Smalls {
  claim are_below(result, bounds)

  draws = @peek()
  var numbers: Smalls = [0; seat_count]
  for seat in 0..seat_count {
    product = (draws[seat] >> 32) * bounds[seat]
    numbers[seat] = product >> 32
    is_doubtful = ((product +% (bounds[seat] -% 1)) & 0xffff_ffff) < bounds[seat]
    doubts |= if is_doubtful { u64(1) << seat } else { 0 }
  }

  @advance(seat => bounds[seat] != 0)
  numbers
}

// Uses up the draws of some choices whose outcome doesn't matter, each among at most 120 things. If
// it can't tell how many draws they'd take, it does nothing and returns false.
pub inline fn Generators.skip_choices(edit self, counts: Smalls) -> Bool {
  var after = @load(), suspected: u16 = 0
  for skipped in 0..max_skipped {
    draws = after.peek()
    suspected |= seats_where(seat => may_be_rejected(draws[seat]))
    after.advance(seat => counts[seat] > u64(skipped))
  }

  if suspected == 0 { self = after }
  suspected == 0
}

// `Rng.below(n)` draws again if n times its draw, modulo 2^64, is less than some number below n.
// Then any multiple m of n, times the draw, is less than m.
inline fn may_be_rejected(draw: u64) -> Bool {
  [a, b, c, d] = common_multiples
  (draw *% a < a) | (draw *% b < b) | (draw *% c < c) | (draw *% d < d)
}

// Returns each seat's next 64 bits, without using them up.
inline fn Generators.peek(self) -> Words {
  var draws = [u64(0); seat_count]
  for seat in 0..seat_count { draws[seat] = xoshiro.draw(@state[1][seat]) }

  draws
}

// Uses up one draw for each seat that's chosen.
pub inline fn Generators.advance(edit self, is_chosen: fn(Seat) -> Bool) {
  for seat in 0..seat_count {
    var a = @state[0][seat], b = @state[1][seat], c = @state[2][seat], d = @state[3][seat]
    xoshiro.advance(edit a, edit b, edit c, edit d)
    chosen = is_chosen(seat)
    @state[0][seat] = if chosen { a } else { @state[0][seat] }
    @state[1][seat] = if chosen { b } else { @state[1][seat] }
    @state[2][seat] = if chosen { c } else { @state[2][seat] }
    @state[3][seat] = if chosen { d } else { @state[3][seat] }
  }
}

pub spec fn are_below(numbers: Smalls, bounds: Smalls) -> Bool {
  every seat in 0..seat_count { numbers[seat] < max(bounds[seat], 1) }
}
