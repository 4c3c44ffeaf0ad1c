// The search's fast test of a candidate.
//
// Candidates that share a head differ only in their tails. So the head is run once on every
// zero-one input, and each tail is run on the distinct patterns that come out. That's the same as
// running the whole candidate on every input, but the 65,536 inputs of 16 tiles become a few
// hundred patterns.
import random { Rng }
import random { Rng }
import cpu/simd512
import ./batches { Batch, Offset, Rows, batch_size, words_per_row }
import ./draws
import ./network { Comparator, HandSize }
import ./outputs { Outputs, Pattern }

// Tails are never longer than this, so a word has a bit for each comparator. The longest standard
// network has 63 comparators, and its head takes at least 18.
const max_tail_size = 64

pub type Patterns { batches: List<Batch> }

// Returns all that can come out of the head. It's shuffled, so that a bad tail fails early.
pub fn Patterns.after(
  hand_size: HandSize,
  head: [Comparator],
  edit outputs: Outputs,
  edit rng: Rng,
) -> Patterns {
  var patterns = List<Pattern>()
  outputs.find(head, batch_size, edit patterns)
  rng.shuffle(edit patterns)
  Patterns { batches: patterns.chunks(batch_size).map(chunk => Batch.of(chunk, hand_size)) }
}

// Runs a tail on every pattern, and mends each failure by adding comparators to its end. At the
// first failure that would take it past `room` comparators, it gives up and returns false.
// Otherwise the tail now sorts, and it's pruned of the comparators that never swapped anything.
pub simd fn Patterns.complete(self, edit tail: List<Comparator>, room: Int, edit rng: Rng) -> Bool {
  require tail.size <= max_tail_size, room <= max_tail_size

  simd512.enable()
  var swapped = [u64(0); words_per_row]
  for batch in @batches {
    var rows = copy batch.patterns
    for position, comparator in tail { apply(edit rows, comparator, position, edit swapped) }

    // What's added can't upset the earlier batches, since no comparator moves a sorted pattern.
    loop {
      misplaced = batches.misplaced(rows, batch.sorted)
      if misplaced == 0 { break }
      room_left = max(room - tail.size, 0)
      if batches.is_beyond_mending(misplaced, room_left) and skip(edit rng, room_left) {
        return false
      }

      comparator = batches.random_inversion(rows, misplaced, edit rng)
      apply(edit rows, comparator, tail.size, edit swapped)
      tail.push(comparator)
    }
  }

  var kept = 0, has_swapped: u64 = 0
  for word in swapped { has_swapped |= word }
  for position in 0..tail.size {
    tail[kept] = tail[position]
    kept += Int((has_swapped >> position) & 1)
  }

  tail.truncate(kept)
  true
}

inline fn apply(
  edit rows: Rows,
  comparator: Comparator,
  position: Int,
  edit swapped: [u64; words_per_row],
) {
  (low, high) = (Offset(words_per_row * comparator.low), Offset(words_per_row * comparator.high))
  batches.apply(edit rows, low, high, u64(1) << position, edit swapped)
}

// Uses up the draws that this many mends would have, unless it can't tell how many that is.
inline fn skip(edit rng: Rng, mends: Size) -> Bool {
  var after = copy rng
  for _ in 0..mends {
    if draws.may_be_rejected(after.next()) { return false }
  }

  rng = after
  true
}
