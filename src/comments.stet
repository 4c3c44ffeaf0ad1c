// What a `//` comment can hold without changing the C around it.
must only panic explicitly

// GCC ignores these between a backslash and the end of its line.
const ignored_at_line_end = ascii_set(" \t\u{b}\u{c}\u{0}")

// The user's own text, for a comment in each routine. It may be empty.
pub type Note { pub readonly text: Text }
  claim not @text.has('\n') and not @text.has('\r') and not joins_next_line(@text)

pub table BadNote | reason: LogLine {
  not_utf8        | "isn't UTF-8, so the routine couldn't be read back"
  line_break      | "has a line break, which would end its comment"
  joins_next_line | "ends in a backslash or ??/, so C would join the next line to its comment"
  open_direction  | "leaves an invisible text-direction control open, which GCC would warn of"
}

// A note is kept exactly, or else refused.
pub fn Note.new(typed: [u8]) -> Note {
  claim if succeeds { result.text.bytes == typed }

  text = typed.utf8() else fail BadNote.not_utf8
  if has_line_break(text) { fail BadNote.line_break }
  if joins_next_line(text) { fail BadNote.joins_next_line }
  if leaves_direction_open(text) { fail BadNote.open_direction }
  Note { text }
}

pub fn Note.line(self) -> Text {
  if @text.is_empty() { "" } else { "// {@text}\n" }
}

// In C, even a carriage return by itself ends a comment.
pub fn has_line_break(text: Str) -> Bool { text.has('\n') or text.has('\r') }

// A backslash or its trigraph at the end of a comment stretches it over the next line.
pub fn joins_next_line(text: Str) -> Bool {
  trimmed = text.trim_end_chars(ignored_at_line_end)
  trimmed.ends_with("\\") or trimmed.ends_with("??/")
}

// Unicode has two kinds of span that set the direction of text, each with a character to end it.
// GCC warns of a comment that ends inside one.
type Span = embedding | isolate

fn leaves_direction_open(text: Str) -> Bool {
  var open = List<Span>()
  for character in text.chars {
    match character {
      '\u{202a}' | '\u{202b}' | '\u{202d}' | '\u{202e}' => open.push(:embedding)
      '\u{202c}' => if open.last() == :embedding { _ = open.pop() }
      '\u{2066}'..='\u{2068}' => open.push(:isolate)
      '\u{2069}' => if open.find_last_where(span => span is :isolate) is some(at) {
        open.truncate(at)
      }
      else => {}
    }
  }

  not open.is_empty()
}
