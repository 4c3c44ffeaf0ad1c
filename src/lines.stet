// Sorts hands that are given as lines of text, many at a time. A short hand is padded to the size
// of the network, so hands of all sizes go through it together, and stay in their order.
must only panic explicitly

import ./columns { Columns, Counts, column_count, hand_in }
import ./hand_printer { lines_for }
import ./hand_reader
import ./hands { Sizes, are_hands, line_for, stops_at, tiles_in }
import ./sorting
import ./zero_one { Verified }

// The hands take up `size` bytes. If it's `stopped`, the line after them isn't a hand.
pub data Sorted { hands: Size, size: Size, stopped: Bool }

// Overwrites the start of the text with its hands in order, as far as the first line that isn't a
// hand or has no newline.
pub fn sort(verified: Verified, sizes: Sizes, edit text: [u8]) -> Sorted {
  proved require sizes.most() == verified.network.hand_size
  claim result.size <= text.size and is_outcome(result, text[..result.size], old text, sizes)
  claim never panics
  claim terminates

  spec given = text
  spec all = given.parts('\n')
  var tiles = columns.empty(), counts: Counts = [0; column_count]
  var printed = [u8(0); hand_printer.max_printed_size]
  var read_to: Size = 0, written_to: Size = 0, hand_count: Size = 0
  loop {
    // The output never overtakes the input, so what's still to be read is as it was given.
    invariant written_to <= read_to <= text.size and text[read_to..] == given[read_to..]
    invariant hand_count <= read_to
      and hand_count < all.size
      and given[read_to..].parts('\n') == all[hand_count..]
    invariant are_hands(all[..hand_count], sizes)
    invariant text[..written_to] == sorted_lines(all[..hand_count])
    decreases text.size - read_to

    (count, taken) = hand_reader.read_hands(text[read_to..], sizes, edit tiles, edit counts)
    spec batch = all[hand_count..hand_count + count]
    spec dealt = tiles
    prove batch == text[read_to..].parts('\n')[..count]
    sorting.sort_columns(verified, edit tiles)
    size = hand_printer.print_hands(tiles, counts, count, edit printed)
    prove every column in 0..count {
      hand_in(tiles, column, counts[column]) == tiles_in(batch[column]).sorted()
    } by {
      sorting.padding_stays_behind(dealt, tiles, column, counts[column], sizes.most())
    }

    proof prints_sorted_lines(tiles, counts, batch, sizes)
    prove size <= taken
    prove all[..hand_count + count] == all[..hand_count] + batch
    prove sorted_lines(all[..hand_count + count])
      == sorted_lines(all[..hand_count]) + sorted_lines(batch)
    text[written_to..written_to + size].copy_from(printed[..size])
    (read_to, written_to, hand_count) = (read_to + taken, written_to + size, hand_count + count)
    if count < column_count { break }
  }

  Sorted { hands: hand_count, size: written_to, stopped: read_to < text.size }
}

// What `sort` has to make of a text. It prints each line's own tiles in order, one line for one,
// and stops only where it has to.
pub spec fn is_outcome(sorted: Sorted, output: [u8], text: [u8], sizes: Sizes) -> Bool {
  all = text.parts('\n')
  stops_at(all, sorted.hands, sizes)
    and are_hands(all[..sorted.hands], sizes)
    and output == sorted_lines(all[..sorted.hands])
    and sorted.stopped == (sorted.hands < all.size - 1 or all[sorted.hands].size > 0)
}

spec fn sorted_lines(lines: [List<u8>]) -> List<u8> {
  lines.flat_map(line => line_for(tiles_in(line).sorted()))
}

// Sorted columns print as their lines should, and in no more room than those took.
proof fn prints_sorted_lines(tiles: Columns, counts: Counts, batch: [List<u8>], sizes: Sizes) {
  require batch.size <= column_count, are_hands(batch, sizes)
  require every column in 0..batch.size {
    hand_in(tiles, column, counts[column]) == tiles_in(batch[column]).sorted()
  }

  claim lines_for(tiles, counts, batch.size) == sorted_lines(batch)
  claim sorted_lines(batch).size <= batch.sum(line => line.size + 1)
  decreases batch.size

  if batch.last() is some(last) {
    prints_sorted_lines(tiles, counts, batch[..batch.size - 1], sizes)
    hands.never_printed_longer(last, hand_in(tiles, batch.size - 1, counts[batch.size - 1]))
  }
}
