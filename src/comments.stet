// What a `//` comment can hold without changing the C around it.
must only panic explicitly

// GCC ignores these between a backslash and the end of its line.
const ignored_at_line_end = ascii_set(" \t\u{b}\u{c}\u{0}")

// In C, even a carriage return by itself ends a comment.
pub fn has_line_break(text: Str) -> Bool { text.has('\n') or text.has('\r') }

// A backslash or its trigraph at the end of a comment stretches it over the next line.
pub fn joins_next_line(text: Str) -> Bool {
  trimmed = text.trim_end_chars(ignored_at_line_end)
  trimmed.ends_with("\\") or trimmed.ends_with("??/")
}
