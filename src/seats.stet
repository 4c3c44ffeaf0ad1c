// The places in a team of walks. Each seat is a lane of the team's vectors.

pub const seat_count = 16

pub type Seat = Int where 0 <= it < seat_count

// A set of seats, with a bit for each.
pub type Seats = u16

// A number for each seat.
pub type Words = [u64; seat_count]

// A size, a position or a choice. It's as wide as a word so that the two can share a vector loop.
pub type Small = u64 where it < 256
pub type Smalls = [Small; seat_count]

pub inline fn smalls(value: fn(Seat) -> Small) -> Smalls {
  claim every seat in 0..seat_count { result[seat] == value(seat) }

  var all: Smalls = [0; seat_count]
  for seat in 0..seat_count { all[seat] = value(seat) }
  all
}

// This goes eight seats at a time, since that many words fill a vector.
pub inline fn seats_where(is_in: fn(Seat) -> Bool) -> Seats {
  var seats: u64 = 0
  for half in 0..2 {
    var eight: u64 = 0
    for k in 0..8 {
      eight |= if is_in(8 * half + k) { u64(1) << k } else { 0 }
    }

    seats |= eight << (8 * half)
  }

  Seats(seats)
}

pub inline fn seat_if(is_in: Bool, seat: Seat) -> Seats {
  claim every other in 0..seat_count { has_bit(result, other) == (is_in and other == seat) } by bits

  Seats(is_in) << seat
}

pub inline fn has_seat(seats: Seats, seat: Seat) -> Bool { (u64(seats) & (u64(1) << seat)) != 0 }

pub inline fn pop_seat(edit seats: Seats) -> Seat {
  require seats != 0
  claim has_bit(old seats, result) and seats == old seats & (old seats - 1)
  claim every seat in 0..seat_count {
    has_bit(seats, seat) == (has_bit(old seats, seat) and seat != result)
  } by bits

  seat = Seat(seats.trailing_zeros())
  seats &= seats - 1
  seat
}

pub inline fn each_seat(seats: Seats, visit: fn(Seat)) {
  var rest = seats
  while rest != 0 {
    invariant every seat in 0..seat_count { has_bit(seats, seat) or not has_bit(rest, seat) }

    visit(pop_seat(edit rest))
  }
}
