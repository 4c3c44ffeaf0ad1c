// Writes a network as a C function, and reads such a function back. A bundle is a routine for each
// size from 2 up, and then a chooser, which calls the one for a hand's size.
//
// The reader accepts only the exact lines of a routine's form, apart from comments, blank lines and
// indentation. So a file means the same to it as to a C compiler.
must only panic explicitly

import ./comments { Note }
import ./network { Comparator, HandSize, Network, Wire, max_hand_size }
import ./zero_one { Verified }

// A file is wholly in one form, with that form's prefix on its macros. The writer always uses an
// include guard, but people have saved routines without one, and those have to keep working.
pub table Form | prefix: Str {
  guarded      | "SORTNET"
  unguarded    | "TILE"
}

pub const smallest_in_bundle = 2

// What a file holds.
pub type Contents = single(Network) | bundle(List<Network>)

pub spec fn Contents.networks(self) -> List<Network> {
  match self {
    :single(network) => [network]
    :bundle(networks) => networks
  }
}

pub type Expected =
  | start
  | guard_definition(HandSize)
  | min_macro(Form)
  | max_macro(Form)
  | signature
  | size_of_guard(HandSize)
  | step(Form)
  | guard_end
  | end(Form)
  | end_of_only_routine
  | more_after(HandSize)
  | chooser_line(Text)

fn Expected.description(self) -> Text {
  match self {
    :start => "the definition of TILE_MIN, or #ifndef SORTNET_HAND_N, with N from 1 to 16"
    :guard_definition(hand_size) => guard_definition(hand_size)
    :min_macro(form) => "the definition of {form.prefix}_MIN"
    :max_macro(form) => "the definition of {form.prefix}_MAX"
    :signature => "the start of a function sort_hand_N, with N from 1 to 16"
    :size_of_guard(hand_size) => "the function sort_hand_{hand_size}, to match the guard"
    :step(:guarded) =>
      "a SORTNET_MIN and SORTNET_MAX of two tiles in the hand, or the closing brace"
    :step(:unguarded) => "a minimum and maximum of two tiles in the hand, or the closing brace"
    :guard_end => guard_end
    :end(:guarded) => "nothing after {guard_end}"
    :end(:unguarded) => "nothing after the closing brace"
    :end_of_only_routine =>
      "nothing after {guard_end}, since a bundle starts with sort_hand_{smallest_in_bundle}"
    :more_after(size) if size < max_hand_size => "{guard_start(size + 1)}, or {chooser_start(size)}"
    :more_after(size) => chooser_start(size)
    :chooser_line(line) => line
  }
}

// At the end of a file that's cut short, line_number is one past the last line.
pub data Malformed { line_number: Int, expected: Expected }

Malformed is Shown {
  fn text(self) -> Text { "line {@line_number}: expected {@expected.description()}" }
}

// Returns the routine for a network. The remark is one line, which goes in a comment at the top,
// above the note.
pub fn emit(verified: Verified, remark: Str, note: Note) -> Text {
  claim read(result) == :single(verified.network)
  claim result == write(verified.network, remark, note)

  text = write(verified.network, remark, note)
  confirm(text, :single(verified.network))
  text
}

// Returns the bundle for these networks, which are for each size from 2 up, each with its remark.
pub fn emit_bundle(routines: [(Verified, Text)], note: Note) -> Text {
  require 1 <= routines.size < max_hand_size
  claim read(result) returns :bundle(networks)
    and networks.size == routines.size
    and every at, network in networks { network == routines[at].0.network }

  var text = ""
  for (verified, remark) in routines { text.add("{write(verified.network, remark, note)}\n") }
  size = HandSize(routines.size + 1)
  text.add("{chooser_start(size)}\n{chooser_lines(size).join("\n")}\n")
  confirm(text, :bundle(routines.map(((verified, _)) => verified.network)))
  text
}

fn confirm(text: Str, contents: Contents) {
  claim read(text) == contents

  read_back = read(text) catch e { panic("the routine can't be read back: {e}") }
  if read_back != contents { panic("the routine reads back as another network") }
}

fn write(network: Network, remark: Str, note: Note) -> Text {
  // A note adds only its own line, just below the remark's, and an empty one adds nothing.
  claim if note.text == "" {
    result == "// {remark}\n{code_for(network)}"
  } else {
    result == "// {remark}\n// {note.text}\n{code_for(network)}"
  }

  "// {remark}\n{note.line()}{code_for(network)}"
}

fn code_for(network: Network) -> Text {
  hand_size = network.hand_size
  var text = "{guard_start(hand_size)}\n{guard_definition(hand_size)}\n"
  text.add("{min_macro(:guarded)}\n{max_macro(:guarded)}\n\n{signature_line(hand_size)}\n")
  for comparator in network.comparators { text.add("  {step_line(:guarded, comparator)}\n") }
  text + "}\n{guard_end}\n"
}

fn guard_start(hand_size: HandSize) -> Text { "#ifndef SORTNET_HAND_{hand_size}" }
fn guard_definition(hand_size: HandSize) -> Text { "#define SORTNET_HAND_{hand_size}" }
const guard_end = "#endif"

fn min_macro(form: Form) -> Text { "#define {form.prefix}_MIN(a, b) ((a) < (b) ? (a) : (b))" }
fn max_macro(form: Form) -> Text { "#define {form.prefix}_MAX(a, b) ((a) > (b) ? (a) : (b))" }

fn signature_line(hand_size: HandSize) -> Text {
  "static inline void sort_hand_{hand_size}(unsigned char *h) \{"
}

fn step_line(form: Form, comparator: Comparator) -> Text {
  (low, high) = ("h[{comparator.low}]", "h[{comparator.high}]")
  (smaller, larger) = ("{form.prefix}_MIN({low}, {high})", "{form.prefix}_MAX({low}, {high})")
  "\{ unsigned char t = {smaller}; {high} = {larger}; {low} = t; }"
}

fn chooser_start(size: HandSize) -> Text { "#ifndef SORTNET_HAND_UP_TO_{size}" }

// The lines of the chooser that follow its start.
fn chooser_lines(size: HandSize) -> List<Text> {
  var lines: List<Text> = [
    "#define SORTNET_HAND_UP_TO_{size}",
    "static inline int sort_hand_up_to_{size}(unsigned char *h, int n) \{",
    "  switch (n) \{",
    "    case 0: case 1: return 1;",
  ]
  for n in smallest_in_bundle..=size { lines.push("    case {n}: sort_hand_{n}(h); return 1;") }
  lines + ["    default: return 0;", "  }", "}", guard_end]
}

// Returns the networks that a routine or a bundle runs, whether or not they sort.
pub fn read(text: Str) -> Contents {
  claim if succeeds and result is :bundle(networks) { has_every_size(networks) }

  var lines = Lines.new(text)
  if lines.current == min_macro(:unguarded) {
    only = read_unguarded(edit lines)
    lines.expect_end(:unguarded)
    return :single(only)
  }

  hand_size = parse_guard_start(lines.current) else fail lines.malformed(:start)
  first = read_guarded(edit lines, hand_size)
  following = lines.current else return :single(first)
  if not suggests_bundle(following) { fail lines.malformed(:end(:guarded)) }
  if hand_size != smallest_in_bundle { fail lines.malformed(:end_of_only_routine) }
  :bundle(read_bundle(edit lines, first))
}

// Any other line after a file's first routine is reported as stray code.
fn suggests_bundle(line: Str) -> Bool {
  line.starts_with("#ifndef SORTNET_HAND_") or line == min_macro(:unguarded)
}

// Reads the rest of a bundle, given its first routine.
fn read_bundle(edit lines: Lines, take first: Network) -> List<Network> {
  require first.hand_size == smallest_in_bundle
  claim if succeeds { has_every_size(result) }

  var size: HandSize = first.hand_size, networks: List<Network> = [first]
  while size < max_hand_size and lines.current == guard_start(size + 1) {
    // So far there's a routine for each size from 2 to `size`.
    invariant size == networks.size + 1 and has_every_size(networks)

    size += 1
    networks.push(read_guarded(edit lines, size))
  }

  lines.expect_line(chooser_start(size), :more_after(size))
  for line in chooser_lines(size) { lines.expect_line(line.trim(), :chooser_line(line.trim())) }
  lines.expect_end(:guarded)
  networks
}

fn read_guarded(edit lines: Lines, hand_size: HandSize) -> Network {
  claim if succeeds { result.hand_size == hand_size }

  lines.expect_line(guard_start(hand_size), :start)
  lines.expect_line(guard_definition(hand_size), :guard_definition(hand_size))
  read_macros(edit lines, :guarded)
  named_size = parse_signature(lines.current) else fail lines.malformed(:signature)
  if named_size != hand_size { fail lines.malformed(:size_of_guard(hand_size)) }
  network = read_function(edit lines, :guarded, hand_size)
  lines.expect_line(guard_end, :guard_end)
  network
}

fn read_unguarded(edit lines: Lines) -> Network {
  read_macros(edit lines, :unguarded)
  hand_size = parse_signature(lines.current) else fail lines.malformed(:signature)
  read_function(edit lines, :unguarded, hand_size)
}

fn read_macros(edit lines: Lines, form: Form) {
  lines.expect_line(min_macro(form), :min_macro(form))
  lines.expect_line(max_macro(form), :max_macro(form))
}

fn read_function(edit lines: Lines, form: Form, hand_size: HandSize) -> Network {
  claim if succeeds { result.hand_size == hand_size }

  lines.expect_line(signature_line(hand_size), :signature)
  var comparators = List<Comparator>()
  while lines.current != "}" {
    step = parse_step(lines.current, form, hand_size) else fail lines.malformed(:step(form))
    comparators.push(step)
    lines.advance()
  }

  lines.advance()
  Network { hand_size, comparators }
}

fn parse_guard_start(line: Str?) -> HandSize? {
  digits = try (try line).cut_last('_').1
  hand_size = try HandSize.of(try digits.to_int())
  if line == guard_start(hand_size) { hand_size } else { none }
}

fn parse_signature(line: Str?) -> HandSize? {
  hand_size = try HandSize.of(try number_between(try line, '_', '('))
  if line == signature_line(hand_size) { hand_size } else { none }
}

fn parse_step(line: Str?, form: Form, hand_size: HandSize) -> Comparator? {
  claim if result is some(comparator) { comparator.high < hand_size }

  (first, rest) = (try line).cut(',')
  low = try Wire.of(try number_between(first, '[', ']'))
  high = try Wire.of(try number_between(try rest, '[', ']'))
  if low >= high or high >= hand_size { return none }
  comparator = Comparator { low, high }
  if line == step_line(form, comparator) { comparator } else { none }
}

// Returns the number just before the first `close`, and after the nearest `open`.
fn number_between(text: Str, open: u8, close: u8) -> Int? {
  require open < 128, close < 128

  (try text.cut(close).0.cut_last(open).1).to_int()
}

// A place in a file. `current` is a line of code without the space around it, or none at the end,
// and line_number counts from 1.
type Lines { all: List<Str>, current: Str? = none, line_number: Size = 0 }

fn Lines.new(text: Str) -> Lines {
  var lines = Lines { all: text.lines() }
  lines.advance()
  lines
}

fn Lines.advance(edit self) { @current = @next_code() }

fn Lines.next_code(edit self) -> Str? {
  loop {
    @line_number += 1
    line = (try @all.get(@line_number - 1)).trim()
    if not line.is_empty() and not is_comment(line) { return line }
  }
}

// Moves past the current line, which has to be this one.
fn Lines.expect_line(edit self, line: Str, expected: Expected) {
  if @current != line { fail @malformed(expected) }
  @advance()
}

fn Lines.expect_end(self, form: Form) {
  if @current is not none { fail @malformed(:end(form)) }
}

fn Lines.malformed(self, expected: Expected) -> Malformed {
  Malformed { line_number: @line_number, expected }
}

fn is_comment(line: Str) -> Bool {
  line.starts_with("//")
    and not comments.has_line_break(line)
    and not comments.joins_next_line(line)
}

// There's a network for two tiles, and each of the others is for one tile more.
pub spec fn has_every_size(networks: [Network]) -> Bool {
  networks.size >= 1 and every at, network in networks { network.hand_size == at + 2 }
}
