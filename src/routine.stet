// Writes a network as a C function, and reads such a function back.
//
// The reader accepts only the exact lines of a routine's form, apart from comments, blank lines and
// indentation. So a file means the same to it as to a C compiler.
must only panic explicitly

import ./network { Comparator, HandSize, Network, Wire }
import ./zero_one { Verified }

// A file is wholly in one form, with that form's prefix on its macros. The writer always uses an
// include guard, but people have saved routines without one, and those have to keep working.
pub table Form | prefix: Str {
  guarded      | "SORTNET"
  unguarded    | "TILE"
}

pub type Expected =
  | start
  | guard_definition(HandSize)
  | min_macro(Form)
  | max_macro(Form)
  | signature
  | size_of_guard(HandSize)
  | step(Form)
  | guard_end
  | end(Form)

fn Expected.description(self) -> Text {
  match self {
    :start => "the definition of TILE_MIN, or #ifndef SORTNET_HAND_N, with N from 1 to 16"
    :guard_definition(hand_size) => guard_definition(hand_size)
    :min_macro(form) => "the definition of {form.prefix}_MIN"
    :max_macro(form) => "the definition of {form.prefix}_MAX"
    :signature => "the start of a function sort_hand_N, with N from 1 to 16"
    :size_of_guard(hand_size) => "the function sort_hand_{hand_size}, to match the guard"
    :step(:guarded) =>
      "a SORTNET_MIN and SORTNET_MAX of two tiles in the hand, or the closing brace"
    :step(:unguarded) => "a minimum and maximum of two tiles in the hand, or the closing brace"
    :guard_end => guard_end
    :end(:guarded) => "nothing after {guard_end}"
    :end(:unguarded) => "nothing after the closing brace"
  }
}

// At the end of a file that's cut short, line_number is one past the last line.
pub data Malformed { line_number: Int, expected: Expected }

Malformed is Shown {
  fn text(self) -> Text { "line {@line_number}: expected {@expected.description()}" }
}

// Returns the routine for a network. The remark is one line, which goes in a comment at the top.
pub fn emit(verified: Verified, remark: Str) -> Text {
  claim read(result) == verified.network

  text = write(verified.network, remark)
  read_back = read(text) catch e { panic("the routine can't be read back: {e}") }
  if read_back != verified.network { panic("the routine reads back as another network") }
  text
}

fn write(network: Network, remark: Str) -> Text {
  hand_size = network.hand_size
  var text = "// {remark}\n{guard_start(hand_size)}\n{guard_definition(hand_size)}\n"
  text.add("{min_macro(:guarded)}\n{max_macro(:guarded)}\n\n{signature_line(hand_size)}\n")
  for comparator in network.comparators { text.add("  {step_line(:guarded, comparator)}\n") }
  text + "}\n{guard_end}\n"
}

fn guard_start(hand_size: HandSize) -> Text { "#ifndef SORTNET_HAND_{hand_size}" }
fn guard_definition(hand_size: HandSize) -> Text { "#define SORTNET_HAND_{hand_size}" }
const guard_end = "#endif"

fn min_macro(form: Form) -> Text { "#define {form.prefix}_MIN(a, b) ((a) < (b) ? (a) : (b))" }
fn max_macro(form: Form) -> Text { "#define {form.prefix}_MAX(a, b) ((a) > (b) ? (a) : (b))" }

fn signature_line(hand_size: HandSize) -> Text {
  "static inline void sort_hand_{hand_size}(unsigned char *h) \{"
}

fn step_line(form: Form, comparator: Comparator) -> Text {
  (low, high) = ("h[{comparator.low}]", "h[{comparator.high}]")
  (smaller, larger) = ("{form.prefix}_MIN({low}, {high})", "{form.prefix}_MAX({low}, {high})")
  "\{ unsigned char t = {smaller}; {high} = {larger}; {low} = t; }"
}

// Returns the network that a routine runs, whether or not it sorts.
pub fn read(text: Str) -> Network {
  var lines = Lines { all: text.lines() }
  guard_size = read_opening(edit lines)
  form: Form = if guard_size is none { :unguarded } else { :guarded }
  if lines.next() != max_macro(form) { fail lines.malformed(:max_macro(form)) }
  hand_size = read_signature(lines.next()) else fail lines.malformed(:signature)
  if guard_size is some(size) and size != hand_size { fail lines.malformed(:size_of_guard(size)) }

  var comparators = List<Comparator>()
  loop {
    line = lines.next()
    if line == "}" { break }
    comparators.push(read_step(line, form, hand_size) else fail lines.malformed(:step(form)))
  }

  if form is :guarded and lines.next() != guard_end { fail lines.malformed(:guard_end) }
  if lines.next() is not none { fail lines.malformed(:end(form)) }
  Network { hand_size, comparators }
}

// Reads as far as the definition of the minimum. Returns the size in the guard, if there is one.
fn read_opening(edit lines: Lines) -> HandSize? {
  first = lines.next()
  if first == min_macro(:unguarded) { return none }

  size = read_guard_start(first) else fail lines.malformed(:start)
  if lines.next() != guard_definition(size) { fail lines.malformed(:guard_definition(size)) }
  if lines.next() != min_macro(:guarded) { fail lines.malformed(:min_macro(:guarded)) }
  size
}

fn read_guard_start(line: Str?) -> HandSize? {
  digits = try (try line).cut_last('_').1
  hand_size = try HandSize.of(try digits.to_int())
  if line == guard_start(hand_size) { hand_size } else { none }
}

fn read_signature(line: Str?) -> HandSize? {
  hand_size = try HandSize.of(try number_between(try line, '_', '('))
  if line == signature_line(hand_size) { hand_size } else { none }
}

fn read_step(line: Str?, form: Form, hand_size: HandSize) -> Comparator? {
  claim if result is some(comparator) { comparator.high < hand_size }

  (first, rest) = (try line).cut(',')
  low = try Wire.of(try number_between(first, '[', ']'))
  high = try Wire.of(try number_between(try rest, '[', ']'))
  if low >= high or high >= hand_size { return none }
  comparator = Comparator { low, high }
  if line == step_line(form, comparator) { comparator } else { none }
}

// Returns the number just before the first `close`, and after the nearest `open`.
fn number_between(text: Str, open: u8, close: u8) -> Int? {
  require open < 128, close < 128

  (try text.cut(close).0.cut_last(open).1).to_int()
}

// line_number is that of the line that was last returned, counting from 1.
type Lines { all: List<Str>, line_number: Size = 0 }

// Returns the next line of code, without the space around it.
fn Lines.next(edit self) -> Str? {
  loop {
    @line_number += 1
    line = (try @all.get(@line_number - 1)).trim()
    if not line.is_empty() and not is_comment(line) { return line }
  }
}

fn Lines.malformed(self, expected: Expected) -> Malformed {
  Malformed { line_number: @line_number, expected }
}

// In C, a backslash or its trigraph can stretch a comment over the next line, and a carriage return
// can end one early.
fn is_comment(line: Str) -> Bool {
  line.starts_with("//") and not line.has('\\') and not line.contains("??/") and not line.has('\r')
}
