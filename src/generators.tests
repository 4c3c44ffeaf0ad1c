import ./batches { max_pairs }
import ./helpers { least_draw_for, rng_about_to_draw }

test "every bound divides one of the multiples" {
  for bound in 1..=u64(max_pairs) {
    expect common_multiples.any(multiple => multiple % bound == 0)
  }
}

test "every draw that some bound rejects is suspected" {
  var rejections = 0
  for bound in 1..=max_pairs {
    for number in 0..bound {
      // Only the least draw for a number can be rejected.
      draw = least_draw_for(number, bound)
      var chooser = rng_about_to_draw(draw), skipper = rng_about_to_draw(draw)
      _ = chooser.below(bound)
      _ = skipper.next()
      if chooser.stand_in() != skipper.stand_in() {
        rejections += 1
        expect may_be_rejected(draw)
      }
    }
  }

  expect rejections > 1000
}

// Seat 3 is about to draw these bits.
fn generators_with(seed: u64, bits: u64?) -> Generators {
  var generators = Generators.new()
  for seat in 0..seat_count { generators.set(seat, random.stream(seed, seat)) }
  if bits is some(draw) { generators.set(3, rng_about_to_draw(draw)) }
  generators
}

test "a guess is what each Rng would give" (seed: u64, given: [u8; 16], idle: u16) {
  bounds = smalls(seat => if seats.has_seat(idle, seat) { 0 } else { u64(given[seat]) })
  var guesser = generators_with(seed, none), exact = generators_with(seed, none), doubts: u64 = 0
  guesses = guesser.guess_below(bounds, edit doubts)
  expect doubts != 0 or (guesses == exact.below(bounds) and guesser == exact)
}

test "a guess is in doubt if the draw is rejected, or its lower half matters" {
  bound = each(3, 6, 50)
  var guesser = generators_with(1, least_draw_for(each(0..bound), bound)), doubts: u64 = 0
  _ = guesser.guess_below(smalls(_ => u64(bound)), edit doubts)
  expect doubts == 1 << 3
}

test "skipping choices leaves the generators as making them would, or else as they were" {
  counts = smalls(seat => u64(seat % (max_skipped + 1)))
  var skipper = generators_with(7, none), chooser = generators_with(7, none)
  for made in 0..u64(max_skipped) {
    _ = chooser.below(smalls(seat => if counts[seat] > made { 120 - made } else { 0 }))
  }

  expect skipper.skip_choices(counts) and skipper == chooser

  skipper = generators_with(7, 0)
  expect not skipper.skip_choices(counts) and skipper == generators_with(7, 0)
}
