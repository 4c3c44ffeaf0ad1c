// The arithmetic of `Rng`, which is xoshiro256**, for vector loops that run many generators side by
// side. A generator's state is four words, `a` to `d`.

// Returns the next 64 bits, which depend only on the second word. Shifts stand in for multiplying
// by 5 and by 9, which is slow in a vector.
pub inline fn draw(b: u64) -> u64 {
  rotated = (b +% (b <<% 2)).rotate_left(7)
  rotated +% (rotated <<% 3)
}

// Uses up that draw. It works in place, since returning new words slows a trial by a tenth.
pub inline fn advance(edit a: u64, edit b: u64, edit c: u64, edit d: u64) {
  shifted = b <<% 17
  c ^= a
  d ^= b
  b ^= c
  a ^= d
  c ^= shifted
  d = d.rotate_left(45)
}
