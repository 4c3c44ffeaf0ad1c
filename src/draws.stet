// Skips random choices whose outcome doesn't matter.
import ./batches { max_pairs }

// Every bound up to `max_pairs` divides one of these. They're far below 2^64, so few draws are
// suspected for nothing.
pub const common_multiples: [u64; 4] = make_common_multiples()

// `Rng.below(n)` draws again if n times its draw, modulo 2^64, is less than some number below n.
// Then any multiple m of n, times the draw, is less than m. So if this returns false, a choice
// among up to `max_pairs` things would take just this one draw.
pub inline fn may_be_rejected(draw: u64) -> Bool {
  var suspected = false
  for multiple in common_multiples { suspected |= draw *% multiple < multiple }
  suspected
}

fn make_common_multiples() -> [u64; 4] {
  var multiples = [u64(1); 4]
  for bound in reverse 1..=u64(max_pairs) {
    if multiples.any(multiple => multiple % bound == 0) { continue }
    edit least = multiples.min_by(multiple => multiple / multiple.gcd(bound)) else continue
    least = least / least.gcd(bound) * bound
  }

  multiples
}
