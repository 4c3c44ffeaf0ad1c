// Writes a network as a C function, and reads such a function back.
//
// The reader accepts only the lines that the writer could have made, apart from comments, blank
// lines and indentation. So a file means the same to it as to a C compiler.
must only panic explicitly

import ./network { Comparator, HandSize, Network, Wire }
import ./zero_one { Verified }

const min_macro = `#define TILE_MIN(a, b) ((a) < (b) ? (a) : (b))`
const max_macro = `#define TILE_MAX(a, b) ((a) > (b) ? (a) : (b))`

pub table Expected | description: Str {
  min_macro        | "the definition of TILE_MIN"
  max_macro        | "the definition of TILE_MAX"
  signature        | "the start of a function sort_hand_N, with N from 1 to 16"
  step             | "a minimum and maximum of two tiles in the hand, or the closing brace"
  end              | "nothing after the closing brace"
}

// At the end of a file that's cut short, line_number is one past the last line.
pub data Malformed { line_number: Int, expected: Expected }

Malformed is Shown {
  fn text(self) -> Text { "line {@line_number}: expected {@expected.description}" }
}

// Returns the routine for a network. The remark is one line, which goes in a comment at the top.
pub fn emit(verified: Verified, remark: Str) -> Text {
  claim read(result) == verified.network

  text = write(verified.network, remark)
  read_back = read(text) catch e { panic("the routine can't be read back: {e}") }
  if read_back != verified.network { panic("the routine reads back as another network") }
  text
}

fn write(network: Network, remark: Str) -> Text {
  var text = "// {remark}\n{min_macro}\n{max_macro}\n\n{signature_line(network.hand_size)}\n"
  for comparator in network.comparators { text.add("  {step_line(comparator)}\n") }
  text + "}\n"
}

fn signature_line(hand_size: HandSize) -> Text {
  "static inline void sort_hand_{hand_size}(unsigned char *h) \{"
}

fn step_line(comparator: Comparator) -> Text {
  (low, high) = ("h[{comparator.low}]", "h[{comparator.high}]")
  "\{ unsigned char t = TILE_MIN({low}, {high}); {high} = TILE_MAX({low}, {high}); {low} = t; }"
}

// Returns the network that a routine runs, whether or not it sorts.
pub fn read(text: Str) -> Network {
  var lines = Lines { all: text.lines() }
  if lines.next() != min_macro { fail lines.malformed(:min_macro) }
  if lines.next() != max_macro { fail lines.malformed(:max_macro) }
  hand_size = read_signature(lines.next()) else fail lines.malformed(:signature)

  var comparators = List<Comparator>()
  loop {
    line = lines.next()
    if line == "}" { break }
    comparators.push(read_step(line, hand_size) else fail lines.malformed(:step))
  }

  if lines.next() is not none { fail lines.malformed(:end) }
  Network { hand_size, comparators }
}

fn read_signature(line: Str?) -> HandSize? {
  hand_size = try HandSize.of(try number_between(try line, '_', '('))
  if line == signature_line(hand_size) { hand_size } else { none }
}

fn read_step(line: Str?, hand_size: HandSize) -> Comparator? {
  claim if result is some(comparator) { comparator.high < hand_size }

  (first, rest) = (try line).cut(',')
  low = try Wire.of(try number_between(first, '[', ']'))
  high = try Wire.of(try number_between(try rest, '[', ']'))
  if low >= high or high >= hand_size { return none }
  comparator = Comparator { low, high }
  if line == step_line(comparator) { comparator } else { none }
}

// Returns the number just before the first `close`, and after the nearest `open`.
fn number_between(text: Str, open: u8, close: u8) -> Int? {
  require open < 128, close < 128

  (try text.cut(close).0.cut_last(open).1).to_int()
}

// line_number is that of the line that was last returned, counting from 1.
type Lines { all: List<Str>, line_number: Size = 0 }

// Returns the next line of code, without the space around it.
fn Lines.next(edit self) -> Str? {
  loop {
    @line_number += 1
    line = (try @all.get(@line_number - 1)).trim()
    if not line.is_empty() and not is_comment(line) { return line }
  }
}

fn Lines.malformed(self, expected: Expected) -> Malformed {
  Malformed { line_number: @line_number, expected }
}

// In C, a backslash or its trigraph can stretch a comment over the next line, and a carriage return
// can end one early.
fn is_comment(line: Str) -> Bool {
  line.starts_with("//") and not line.has('\\') and not line.contains("??/") and not line.has('\r')
}
