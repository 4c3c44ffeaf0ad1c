// Reads standard input in pieces that hold whole lines, for the cores to share.
import ./hands { Sizes }
import ./lines { Sorted }
import ./source { Source, bytes_read, counts_down }
import ./zero_one { Verified }

const read_size = 1 << 17
const byte_order_mark: [u8; 3] = [0xef, 0xbb, 0xbf]

// The lines are the first `size` bytes of the buffer.
pub data Piece { buffer: List<u8>, size: Size } where size <= buffer.size

// A piece whose buffer now starts with its sorted hands. `given` is the lines that it had before.
pub type SortedPiece {
  pub readonly buffer: List<u8>,
  pub readonly sorted: Sorted,
  pub readonly sizes: Sizes,
  pub readonly given: ProofOnly<List<u8>>,
}
  claim @sorted.size <= @buffer.size
    and lines.is_outcome(@sorted, @buffer[..@sorted.size], @given, @sizes)

pub fn Piece.sort(take self, verified: Verified, sizes: Sizes) -> SortedPiece {
  proved require sizes.most() == verified.network.hand_size
  claim result.given == (old @buffer)[..old @size] and result.sizes == sizes

  spec given = @buffer[..@size]
  sorted = lines.sort(verified, sizes, edit @buffer[..@size])
  SortedPiece { buffer: take @buffer, sorted, sizes, given: proof_only(given) }
}

pub fn SortedPiece.give_back(take self) { Spares.give_back(take @buffer) }

// Buffers that have been finished with. Reusing them saves clearing new ones, and saves the memory
// that builds up when one core frees what another allocated.
pub type SpareBuffers { buffers: List<List<u8>> = [] }

pub locked port Spares = SpareBuffers { borrow, give_back }

pub fn SpareBuffers.new() -> SpareBuffers { SpareBuffers {} }

pub fn SpareBuffers.borrow(edit self) -> List<u8> { @buffers.pop() else [] }

pub fn SpareBuffers.give_back(edit self, take buffer: List<u8>) { @buffers.push(buffer) }

// `unfinished` is the start of a line whose end hasn't been read yet, and `arrived` is all that the
// latest call of `next` read.
pub type Pieces {
  source: Source,
  unfinished: List<u8> = [],
  is_first: Bool = true,
  has_ended: Bool = false,
  arrived: ProofOnly<List<u8>> = proof_only([]),
}
  claim not @has_ended or @unfinished.is_empty()

pub fn Pieces.new(take source: Source) -> Pieces {
  claim result.source == old source

  Pieces { source }
}

// Returns the lines that have arrived, or none at the end of the input. The last line is given a
// newline if it lacks one, and a byte-order mark before the first is turned into spaces. A mark
// with nothing after it isn't a line.
pub fn Pieces.next(edit self) -> Piece? {
  // No byte is lost, repeated or moved, and no line is cut in two, wherever the reads end.
  claim if succeeds {
    pending = old @unfinished + @arrived
    if result is some(piece) {
      text = piece.buffer[..piece.size]
      text.last() == '\n' and text + @unfinished == tidied(pending, old @is_first, @has_ended)
    } else {
      @has_ended and (pending.is_empty() or (old @is_first and pending == byte_order_mark))
    }
  }

  claim if succeeds { @arrived.size == bytes_read() }
  claim if succeeds and result is not none { not @is_first }
  claim if succeeds and @has_ended { old @has_ended or last Source.read_into(_, _) returned 0 }
  claim if succeeds {
    counts_down(old @source.unread, @source.unread, bytes_read())
  }

  @arrived = proof_only([])
  if @has_ended { return none }
  spec carried = @unfinished
  var buffer = Spares.borrow(), size = @unfinished.size
  buffer.grow_to(max(size, read_size), 0)
  buffer[..size].copy_from(@unfinished)
  @unfinished.clear()
  loop {
    invariant size <= buffer.size and buffer[..size] == carried + @arrived
    invariant @arrived.size == bytes_read()
      and counts_down(old @source.unread, @source.unread, bytes_read())

    if size == buffer.size { buffer.grow_by(read_size, 0) }
    count = @source.read_into(edit buffer[size..])
    @arrived = proof_only(@arrived + buffer[size..size + count])
    if count == 0 {
      @has_ended = true
      if size == 0 or (@is_first and buffer[..size] == byte_order_mark) { return none }
      buffer[size] = '\n'
      size += 1
      break
    }

    if buffer[size..size + count].find_last('\n') is some(last) {
      @unfinished.extend(buffer[size + last + 1..size + count])
      size += last + 1
      break
    }

    size += count
  }

  if @is_first and buffer[..size].starts_with(byte_order_mark) { buffer[..3].fill(' ') }
  @is_first = false
  Piece { buffer, size }
}

spec fn tidied(bytes: [u8], is_start: Bool, is_end: Bool) -> List<u8> {
  ended = if is_end { bytes + ['\n'] } else { bytes }
  if is_start and ended.starts_with(byte_order_mark) { [' ', ' ', ' '] + ended[3..] } else { ended }
}
