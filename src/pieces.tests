import io
import sim
import system { FakeDisk, FakeStdin, FileTime, Stat }

with Spares = SpareBuffers.new(), Fs, Disk, FileInfo, FileControl = FakeDisk.new()

// Buffers are given back, so later pieces start out with earlier ones' bytes.
fn read_pieces() -> List<u8> {
  var pieces = Pieces.new(Source.open()), all = List<u8>()
  while pieces.next() is some(piece) {
    expect piece.buffer[..piece.size].ends_with("\n")
    all.extend(piece.buffer[..piece.size])
    Spares.give_back(piece.buffer)
  }

  all
}

test "the pieces add up to the input, wherever its reads end" {
  input = "\u{feff}3 2 1\r\n\n\u{feff}10 9\n8{each("", "\n")}".bytes
  expected = "   3 2 1\r\n\n\u{feff}10 9\n8\n"
  for first in 1..input.size {
    for second in first + 1..input.size {
      var stdin = FakeStdin.new(input[..first])
      stdin.after(1s, input[first..second])
      stdin.after(2s, input[second..])
      with Stdin = take stdin { expect read_pieces() == expected.bytes }
    }
  }
}

test "a last line that just fills the buffer still gets its newline" {
  line = "7".repeat(read_size + each(-1, 0, 1))
  with Stdin = FakeStdin.new(line) { expect read_pieces() == "{line}\n".bytes }
}

test "a read that goes wrong isn't taken for the end, so half a line is never sorted"
    with Stdin = FakeStdin.new("1 2\n3 4") {
  var pieces = Pieces.new(Source.open())
  expect pieces.next()?.size == 4
  Stdin.read_into.answer_next(each(:failed(:denied), :canceled, :timed_out, :malformed))
  expect pieces.next() fails io.Error { .. }
}

// Standard input from a file, which has more added to it before each read. A read may stop
// anywhere.
shared type GrowingFile { contents: List<u8>, position: Size = 0 }

GrowingFile is Stdin {
  fn read_into(edit self, edit into: [u8]) -> Stdin.read_into {
    @contents.extend(sim.one_of(["", "1", "1 2 3\n"]))
    most = min(into.size, @contents.size - @position)
    if most == 0 { return :closed }
    count = sim.one_of([most, 1 + Sim.below(most)])
    into[..count].copy_from(@contents[@position..@position + count])
    @position += count
    :ok(count)
  }

  fn stat_file(self) -> Stdin.stat_file {
    modified = FileTime.from_seconds(0)
    :ok(Stat { kind: :file, size: @contents.size, modified, device: 1, inode: 1 })
  }

  fn read(self, _max_bytes: Int) -> Stdin.read { panic("pieces are read into their buffers") }
  fn open_file(self) -> Stdin.open_file { panic("pieces are read in order") }
}

test "a file gives just the lines that it held at the start, however it grows" (ending: List<u8>) {
  start = sim.one_of(["", "\u{feff}"]) + "3 2 1\r\n ".repeat(sim.one_of([0, read_size / 8, 40_000]))
  contents = concat([start, ending])
  expected = with Stdin = FakeStdin.new(contents) { read_pieces() }
  with Stdin = GrowingFile { contents } { expect read_pieces() == expected }
}
