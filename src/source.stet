// Standard input, read so that `sort` never takes its own output for more hands.
//
// What's added to a file during a run may be that output, so a file is read only as far as the size
// that it had at the start. Where the system gives no size, as for a file that's partly read, it's
// refused if the output goes to it too.
import io

// `unread` is how much is left of the file's starting size. It's none if the size isn't known.
pub type Source { pub readonly unread: Size? }

// `sort` would write to the file that it reads, without knowing where its hands end.
pub type SameFile {}

pub fn Source.open() -> Source {
  claim last Stdin.stat_file returned answer
    and if answer is :ok(file) {
      succeeds and result.unread == file.size
    } else {
      fails or result.unread is none
    }

  if Stdin.stat_file() is :ok(file) { return Source { unread: Size(file.size) } }
  if writes_to_input_file() { fail SameFile {} }
  Source { unread: none }
}

// A terminal or a socket may be both input and output, and doesn't give back what it's sent. Where
// the system won't describe the two streams, there's no telling, and that mustn't stop a sort.
fn writes_to_input_file() -> Bool {
  (input, output) = (io.stat("/dev/stdin"), io.stat("/dev/stdout")) catch _ { return false }
  input is some(from) and output is some(to) and from.kind is :file and from.is_same_file(to)
}

// Returns the number of bytes, which is 0 only at the end of the input.
pub fn Source.read_into(edit self, edit buffer: [u8]) -> Size {
  claim if succeeds {
    result == bytes_read() and counts_down(old @unread, @unread, result)
  }

  claim if succeeds {
    result <= buffer.size and (result > 0 or @unread == 0 or Stdin.read_into returned :closed)
  }

  if @unread == 0 { return 0 }
  most = min(buffer.size, @unread else buffer.size)
  count = match Stdin.read_into(edit buffer[..most]) {
    :ok(count) => count
    :closed => 0
    :failed(reason) => fail io.error("standard input", reason)
    :canceled => fail io.error("standard input", :canceled)
    :timed_out | :malformed => fail io.error("standard input", :busy)
  }

  if edit @unread is some(left) { left -= count }
  count
}

// How many bytes standard input has given to this call.
pub spec fn bytes_read() -> Int {
  Stdin.read_into.calls.sum(call => if call.result is some(:ok(count)) { count } else { 0 })
}

// Every byte of a file comes off what's left of it, so no more is read than it held at the start.
pub spec fn counts_down(before: Size?, after: Size?, count: Int) -> Bool {
  if before is some(had) { after is some(left) and left == had - count } else { after is none }
}
