import ./helpers { least_draw_for, rng_about_to_draw }

test "every bound divides one of the multiples" {
  for bound in 1..=u64(max_pairs) {
    expect common_multiples.any(multiple => multiple % bound == 0)
  }
}

test "every draw that some bound rejects is suspected" {
  var rejections = 0
  for bound in 1..=max_pairs {
    for number in 0..bound {
      // Only the least draw for a number can be rejected.
      draw = least_draw_for(number, bound)
      var chooser = rng_about_to_draw(draw), skipper = rng_about_to_draw(draw)
      _ = chooser.below(bound)
      _ = skipper.next()
      if chooser.stand_in() != skipper.stand_in() {
        rejections += 1
        expect may_be_rejected(draw)
      }
    }
  }

  expect rejections > 1000
}
