// Sorts the hands on standard input, and prints them. Reading, sorting and printing overlap, since
// each piece of the input goes to whichever core is free.
import cores
import io
import ./hands { Sizes }
import ./lines
import ./pieces { Pieces, SortedPiece, SpareBuffers, Spares }
import ./reports
import ./source { Source }
import ./zero_one { Verified }

pub fn sort_input(verified: Verified, sizes: Sizes) {
  proved require sizes.most() == verified.network.hand_size

  // Only pieces of the input are sorted.
  claim before pieces.Piece.sort(piece, _, _) {
    any Pieces.next(_) returned some(next) { next == piece }
  }

  input = Pieces.new(Source.open())
  with Spares = SpareBuffers.new() {
    _ = cores.fold_stream(
      input,
      Pieces.next,
      :in_order,
      0,
      (take piece) => piece.sort(verified, sizes),
      (edit hand_count, take piece) => {
        print_piece(piece, edit hand_count)
        piece.give_back()
      },
    )
  }
}

fn print_piece(piece: SortedPiece, edit hand_count: Int) {
  // It prints the piece's hands once, each in order, and fails if a line wasn't a hand.
  claim before Stdout.write(bytes) {
    lines.is_outcome(piece.sorted, bytes, piece.given, piece.sizes)
  }

  claim Stdout.write.calls.size <= 1
  claim if succeeds {
    not piece.sorted.stopped
      and io.printed() is some(bytes)
      and lines.is_outcome(piece.sorted, bytes, piece.given, piece.sizes)
  }

  // A line is blamed only once the hands before it have been written, with none lost.
  claim before reports.bad_hand(_, _) {
    piece.sorted.stopped and Stdout.write called and last Stdout.flush returned :done
  }

  hand_count += piece.sorted.hands
  io.with_stdout(add => add(piece.buffer[..piece.sorted.size]))
  if piece.sorted.stopped { fail reports.bad_hand(hand_count + 1, piece.sizes) }
}
