// The option `--note`, of `search` and `bundle`.
import shlex
import system
import server/scenarios { CommandResult, run_command, write_file }
import ../helpers { chooser_for, guarded_three, own_three, own_two }
import ../main { with_tool }

test "a note goes just below the opening comment" with scenarios {
  summary = "3 tiles, 3 comparators: the shortest found with seed 1 and budget 1000000"
  with_tool(() => {
    expect run_command("search 3 --note 'for the club simulator'") == CommandResult {
      stdout: guarded_three.replace("Three tiles.", "{summary}.\n// for the club simulator"),
      stderr: "{summary}\n",
    }

    expect run_command("search --note 'last tile' 1")
      == with_note(run_command("search 1"), "last tile")
  })
}

test "each routine of a bundle has the note, and the chooser has none" with scenarios {
  two = "2 tiles, 1 comparator: the shortest found with seed 7 and budget 500"
  three = "3 tiles, 3 comparators: the shortest found with seed 7 and budget 500"
  line = "// endgame hands\n"
  text = "// {two}.\n{line}{own_two}// {three}.\n{line}{own_three}{chooser_for(3)}"
  with_tool(() => {
    expect run_command("bundle 3 --budget 500 --note 'endgame hands' --seed 7")
      == CommandResult { stdout: text, stderr: "{two}\n{three}\n" }

    write_file("b.h", text)
    expect run_command("sort b.h", input: "64 3 17\n\n9 2\n")
      == CommandResult { stdout: "3 17 64\n\n2 9\n" }
  })
}

// Returns what a command prints with a note, given what it prints without one.
fn with_note(plain: CommandResult, note: Str) -> CommandResult {
  var stdout = ""
  for line in plain.stdout.lines() {
    stdout.add("{line}\n")
    if line.starts_with("//") and note != "" { stdout.add("// {note}\n") }
  }

  CommandResult { stdout, stderr: plain.stderr }
}

// The simulated machine takes an argument in the escaped form that main gets from a real one.
fn run_with_note(command: Str, note: [u8]) -> CommandResult {
  run_command("{command} {shlex.join(["--note", system.decode_file_name(note)])}")
}

test "a note is printed as it was typed, and an empty one adds no line" with scenarios {
  command = each("search 4 --budget 9", "bundle 4 --budget 9")
  note = each(
    "",
    `Café league:  "house rules" #2, 100% {jokers} & runs/groups (see below)? Keep it until the spring tournament is over, and then search again with a larger budget.`,
    " ",
    "\t padded  ",
    "-O2 only",
    "--help",
    "--",
    `C:\sims\club`,
    "what??/why??!",
    "/* #endif //",
    "\u{202b}שלום\u{202c}\u{200f}",
    "\u{2068}a\u{202e}b\u{2069}\u{2069}\u{202c}",
    "\u{10fee9}",  // std/cli escapes this character.
  )
  with_tool(() => {
    expect run_with_note(command, note) == with_note(run_command(command), note)
  })
}

test "the argument after --note is the note, even if it's an option" with scenarios {
  with_tool(() => {
    expect run_command("search 2 --budget 0 --note --seed=4")
      == with_note(run_command("search 2 --budget 0"), "--seed=4")
  })
}

test "a note that C wouldn't read as one line of comment is refused" with scenarios {
  command = each("search 3", "bundle 3")
  breaks = "has a line break, which would end its comment"
  joins = "ends in a backslash or ??/, so C would join the next line to its comment"
  (note, reason) = each(
    ("a\nint x;", breaks),
    ("a\n// b", breaks),
    ("a\n", breaks),
    ("a\rb", breaks),
    (`C:\sims\`, joins),
    ("a\\ \t\u{b}\u{c}", joins),
    ("what??/", joins),
    ("what???/ ", joins),
  )
  with_tool(() => {
    expect run_with_note(command, note)
      == CommandResult { exit_code: 2, stderr: "sortnet: --note {reason}\n" }
  })
}

test "a note that leaves a text direction open is refused" with scenarios {
  note =
    each("\u{202a}C:", "a\u{202e}b\u{2069}", "\u{2067}\u{202c}", "\u{202d}\u{2066}\u{202c}\u{2069}")
  reason = "leaves an invisible text-direction control open, which GCC would warn of"
  with_tool(() => {
    expect run_with_note("bundle 3", note)
      == CommandResult { exit_code: 2, stderr: "sortnet: --note {reason}\n" }
  })
}

test "a note that isn't UTF-8 is refused" with scenarios {
  command = each("search 3", "bundle 3")
  with_tool(() => {
    expect run_with_note(command, ['C', 'a', 'f', 0xe9]) == CommandResult {
      exit_code: 2,
      stderr: "sortnet: --note isn't UTF-8, so the routine couldn't be read back\n",
    }
  })
}

test "a note may fill the limit on a routine's file, but not pass it" with scenarios {
  (command, routine_count) = each(("search 3 --budget 0", 1), ("bundle 16 --budget 0", 15))
  with_tool(() => {
    plain = run_command(command)
    longest = "x".repeat((1_048_576 - plain.stdout.size) / routine_count - "// \n".size)
    full = run_with_note(command, longest)
    expect full == with_note(plain, longest)
    write_file("full.h", full.stdout)
    expect run_command("check full.h").exit_code == 0
    expect run_with_note(command, "{longest}x") == CommandResult {
      exit_code: 2,
      stderr: "sortnet: --note is too long: a routine's file may have at most 1,048,576 bytes\n",
    }
  })
}

test "any note is refused, or adds only its own line and passes check" (note: Text) with scenarios {
  with_tool(() => {
    for command in ["search 2 --budget 0", "bundle 3 --budget 0"] {
      result = run_with_note(command, note)
      if result.exit_code == 2 {
        expect result.stdout == "" and result.stderr.starts_with("sortnet: --note ")
        expect note.contains("??/")
          or note.chars.any(
            c => c is '\n' | '\r' | '\\' | '\u{202a}'..='\u{202e}' | '\u{2066}'..='\u{2068}'
          )
      } else {
        expect result == with_note(run_command(command), note)
        write_file("noted.h", result.stdout)
        expect run_command("check noted.h").exit_code == 0
      }
    }
  })
}
