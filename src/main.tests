// These tests run the real main on a simulated machine.
import shlex
import server/scenarios { CommandResult, run_command, write_file }
import ./helpers {
  bundle_of_four, chooser_for, guarded_three, own_four, own_three, own_two, routine_for,
  unguarded_three,
}

fn standard_routine(hand_size: network.HandSize) -> Text {
  routine.emit(zero_one.verify(standard.pairwise(hand_size)), "The standard network.", Note(""))
}

// The machine starts with three.h, a routine for three tiles, wrong.h, which lacks its last step,
// and bundle.h, a bundle for up to four tiles.
fn with_tool(scene: fn()) {
  scenarios.run(main, autostart: false, () => {
    three = standard_routine(3)
    write_file("three.h", three)
    write_file("wrong.h", three.lines().filter(line => not line.contains("h[1] = t")).join("\n"))
    write_file("bundle.h", bundle_of_four)
    scene()
  })
}

fn rejected(message: Str) -> CommandResult {
  CommandResult { exit_code: 1, stderr: "sortnet: {message}\n" }
}

test "check accepts a routine that sorts" with scenarios {
  with_tool(() => {
    expect run_command("check three.h")
      == CommandResult { stdout: "3 tiles, 3 comparators: sorts all 8 hands of zeros and ones\n" }
  })
}

test "a routine that's wrong, malformed or missing is never used" with scenarios {
  command = each("check", "sort", "trial")
  with_tool(() => {
    write_file("notes", "// Hello.\nhello\n")
    expect run_command("{command} wrong.h") == rejected("wrong.h: it doesn't sort the hand 1 0 0")
    expect run_command("{command} notes") == rejected(
      "notes: line 2: expected the definition of TILE_MIN, or #ifndef SORTNET_HAND_N, with N from 1 to 16"
    )
    expect run_command("{command} x")
      == CommandResult { exit_code: 2, stderr: "sortnet: \"x\": no such file or folder\n" }
  })
}

test "a routine gives the same answers in either form" with scenarios {
  commented = guarded_three.replace("#endif\n", "\n// the end\n  #endif\n// really\n")
  text = each(guarded_three, unguarded_three, commented)
  with_tool(() => {
    write_file("saved.h", text)
    expect run_command("check saved.h")
      == CommandResult { stdout: "3 tiles, 3 comparators: sorts all 8 hands of zeros and ones\n" }
    expect run_command("sort saved.h", input: "64 9 9\n255 0 7\n")
      == CommandResult { stdout: "9 9 64\n0 7 255\n" }
    expect run_command("trial saved.h --hands 100") == run_command("trial three.h --hands 100")
  })
}

test "a routine in the unguarded form is checked too" with scenarios {
  wrong = unguarded_three.lines().filter(line => not line.contains("(h[0], h[2])")).join("\n")
  with_tool(() => {
    write_file("saved.h", wrong)
    expect run_command("check saved.h") == rejected("saved.h: it doesn't sort the hand 1 1 0")
  })
}

test "a routine may have a byte-order mark and Windows line ends" with scenarios {
  with_tool(() => {
    write_file("windows.h", "\u{feff}{own_four.replace("\n", "\r\n")}")
    expect run_command("check windows.h")
      == CommandResult { stdout: "4 tiles, 5 comparators: sorts all 16 hands of zeros and ones\n" }
  })
}

test "a routine with a wrong guard, or in a mixture of forms, is never used" with scenarios {
  command = each("check", "sort", "trial")
  with_tool(() => {
    write_file("guard.h", guarded_three.replace("HAND_3", "HAND_4"))
    write_file("open.h", guarded_three.replace("#endif\n", ""))
    write_file("more.h", guarded_three + "int x;\n")
    write_file("mixed.h", guarded_three.replace("SORTNET_MAX", "TILE_MAX"))
    expect run_command("{command} guard.h")
      == rejected("guard.h: line 7: expected the function sort_hand_4, to match the guard")
    expect run_command("{command} open.h") == rejected("open.h: line 12: expected #endif")
    expect run_command("{command} more.h")
      == rejected("more.h: line 13: expected nothing after #endif")
    expect run_command("{command} mixed.h", input: "3 2 1\n")
      == rejected("mixed.h: line 5: expected the definition of SORTNET_MAX")
  })
}

const too_large = "too large: a routine's file may have at most 1,048,576 bytes"

test "a routine may fill the limit, but not pass it by a byte" with scenarios {
  command = each("check", "sort", "trial --hands 100")
  text = each(guarded_three, unguarded_three)
  full = "{text}{"/".repeat(1_048_576 - text.size)}"
  with_tool(() => {
    write_file("full.h", full)
    write_file("over.h", "{full}\n")
    answer = run_command("{command} full.h", input: "3 2 1\n")
    expect answer.exit_code == 0 and answer == run_command("{command} three.h", input: "3 2 1\n")
    expect run_command("{command} over.h", input: "3 2 1\n") == rejected("over.h: {too_large}")
  })
}

test "a file that's too large is refused as that, even if it isn't text" with scenarios {
  command = each("check", "sort", "trial")
  with_tool(() => {
    write_file("hands", "3 2 1\n".repeat(200_000))
    write_file("large", List.filled(1_048_577, u8(255)))
    write_file("small", List.filled(9, u8(255)))
    expect run_command("{command} hands") == rejected("hands: {too_large}")
    expect run_command("{command} large") == rejected("large: {too_large}")
    expect run_command("{command} small").exit_code == 2
  })
}

test "sort orders each line, and keeps duplicates" with scenarios {
  with_tool(() => {
    expect run_command("sort three.h", input: "9 200 4\r\n7 0 7")
      == CommandResult { stdout: "4 9 200\n0 7 7\n" }
    expect run_command("sort three.h", input: "") == CommandResult {}
  })
}

test "sort stops at a bad hand, after printing those before it" with scenarios {
  with_tool(() => {
    expect run_command("sort three.h", input: "3 2 1\n1 2\n6 5 4\n") == CommandResult {
      ..rejected("input line 2: expected 3 tiles from 0 to 255"),
      stdout: "1 2 3\n",
    }
  })
}

test "with a single routine, sort takes zeros in front of a tile, but no blank line"
    with scenarios {
  with_tool(() => {
    expect run_command("sort three.h", input: "\u{feff}64 0009 9\n255 0 7\n\n3 2 1\n")
      == CommandResult {
        ..rejected("input line 3: expected 3 tiles from 0 to 255"),
        stdout: "9 9 64\n0 7 255\n",
      }
  })
}

test "sort skips a byte-order mark, but only at the start" with scenarios {
  with_tool(() => {
    expect run_command("sort three.h", input: "\u{feff}3 2 1\n\u{feff}6 5 4\n") == CommandResult {
      ..rejected("input line 2: expected 3 tiles from 0 to 255"),
      stdout: "1 2 3\n",
    }
  })
}

test "an input with only a byte-order mark is empty" with scenarios {
  with_tool(() => {
    expect run_command("sort three.h", input: "\u{feff}") == CommandResult {}
  })
}

table Fragment | text: Str {
  hand         | "3 2 1"
  tile         | "7"
  space        | " "
  newline      | "\n"
  crlf         | "\r\n"
}

test "a byte-order mark before any input changes nothing" (fragments: List<Fragment>)
    with scenarios {
  var input = ""
  for fragment in fragments { input.add(fragment.text) }
  with_tool(() => {
    for file in ["three.h", "bundle.h"] {
      expect run_command("sort {file}", input: "\u{feff}{input}")
        == run_command("sort {file}", input: input)
    }
  })
}

test "sort keeps its lines in order, and counts them, across pieces" with scenarios {
  // The long line is larger than a piece.
  var input = "9{" ".repeat(300_000)}8 7\n", output = "7 8 9\n"
  for number in 0..30_000 {
    input.add("255 {number % 251} 0\n")
    output.add("0 {number % 251} 255\n")
  }

  with_tool(() => {
    expect run_command("sort three.h", input: "{input}oops\n{input}") == CommandResult {
      ..rejected("input line 30002: expected 3 tiles from 0 to 255"),
      stdout: output,
    }
  })
}

test "search prints a routine with a guard, and names of its own" with scenarios {
  two = """
    // 2 tiles, 1 comparator: the shortest found with seed 1 and budget 0.
    #ifndef SORTNET_HAND_2
    #define SORTNET_HAND_2
    #define SORTNET_MIN(a, b) ((a) < (b) ? (a) : (b))
    #define SORTNET_MAX(a, b) ((a) > (b) ? (a) : (b))

    static inline void sort_hand_2(unsigned char *h) \{
      \{ unsigned char t = SORTNET_MIN(h[0], h[1]); h[1] = SORTNET_MAX(h[0], h[1]); h[0] = t; }
    }
    #endif

    """

  summary = "3 tiles, 3 comparators: the shortest found with seed 1 and budget 0"
  with_tool(() => {
    expect run_command("search 2 --budget 0").stdout == two
    expect run_command("search 3 --budget 0") == CommandResult {
      stdout: guarded_three.replace("Three tiles", summary),
      stderr: "{summary}\n",
    }
  })
}

test "search prints a routine that check accepts and sort can run" with scenarios {
  with_tool(() => {
    found = run_command("search 9 --budget 5000 --seed 3")
    summary = "9 tiles, 25 comparators: the shortest found with seed 3 and budget 5000"
    expect found.exit_code == 0 and found.stderr == "{summary}\n"
    expect found.stdout.starts_with("// {summary}.\n")
    expect run_command("search 9 --budget 5000 --seed 3") == found

    write_file("nine.h", found.stdout)
    expect run_command("check nine.h").stdout
      == "9 tiles, 25 comparators: sorts all 512 hands of zeros and ones\n"
    expect run_command("sort nine.h", input: "9 8 7 7 5 4 255 2 0").stdout
      == "0 2 4 5 7 7 8 9 255\n"
  })
}

test "a seed gives the routine that it always has" with scenarios {
  wires = "01 23 67 45 02 13 57 46 37 04 15 26 35 68 36 58 56 13 78 24 12 34 23 01 45"
  steps = wires.words().map(pair => (Int(pair[0] - '0'), Int(pair[1] - '0')))
  with_tool(() => {
    found = run_command("search 9 --budget 5000 --seed 3")
    expect "{found.stdout.cut('\n').1 else ""}\n" == routine_for(9, steps)
  })
}

test "a hand of one tile needs no steps" with scenarios {
  with_tool(() => {
    write_file("one.h", run_command("search 1").stdout)
    expect run_command("check one.h").stdout
      == "1 tile, 0 comparators: sorts all 2 hands of zeros and ones\n"
  })
}

test "a wrong command line prints no routine" with scenarios {
  arguments = each("", "0", "17", "x", "4 --budget -1", "4 --seed -1", "4 --budget 1e99")
  command = each("search", "bundle")
  with_tool(() => {
    result = run_command("{command} {arguments}")
    expect result.exit_code == 2 and result.stdout == ""
  })
}

test "trial reports how many hands it compared" with scenarios {
  with_tool(() => {
    tally = trial.compare(standard.pairwise(3), 1500, 8)
    counts = "1,500 dealt, {tally.with_duplicates} with duplicates"
    expect run_command("trial three.h --hands 1500 --seed 8") == CommandResult {
      stdout: "3 tiles, 3 comparators: matches insertion sort on every hand ({counts})\n",
    }

    expect run_command("trial three.h --hands -1").exit_code == 2
  })
}

test "of two numbers of hands, trial uses the last" with scenarios {
  counts = "80,001 dealt, 0 with duplicates"
  with_tool(() => {
    write_file("one.h", routine_for(1, []))
    expect run_command("trial one.h --hands 5 --hands 80001") == CommandResult {
      stdout: "1 tile, 0 comparators: matches insertion sort on every hand ({counts})\n",
    }
  })
}

test "check reports each routine of a bundle, even one that was replaced" with scenarios {
  bubble = routine_for(4, [(0, 1), (1, 2), (2, 3), (0, 1), (1, 2), (0, 1)])
  chooser = chooser_for(4).replace("    default", "\n    // Too many tiles.\n\tdefault")
  report = """
    2 tiles, 1 comparator: sorts all 4 hands of zeros and ones
    3 tiles, 3 comparators: sorts all 8 hands of zeros and ones
    4 tiles, 6 comparators: sorts all 16 hands of zeros and ones

    """

  with_tool(() => {
    write_file("b.h", "{own_two}{own_three}// My own routine for four.\n{bubble}{chooser}")
    expect run_command("check b.h") == CommandResult { stdout: report }
  })
}

test "trial deals the full number of hands for each routine of a bundle" with scenarios {
  report = """
    2 tiles, 1 comparator: matches insertion sort on every hand (1,000 dealt, 9 with duplicates)
    3 tiles, 3 comparators: matches insertion sort on every hand (1,000 dealt, 31 with duplicates)
    4 tiles, 5 comparators: matches insertion sort on every hand (1,000 dealt, 64 with duplicates)

    """

  with_tool(() => {
    expect run_command("trial bundle.h --hands 1000 --seed 7") == CommandResult { stdout: report }
  })
}

test "a bundle whose form is broken is never used" with scenarios {
  command = each("check", "sort", "trial")
  (text, message) = each(
    (
      own_two + own_three + chooser_for(3).replace("hand_3(h)", "hand_2(h)"),
      "line 29: expected case 3: sort_hand_3(h); return 1;",
    ),
    (
      own_two + own_four + chooser_for(4),
      "line 11: expected #ifndef SORTNET_HAND_3, or #ifndef SORTNET_HAND_UP_TO_2",
    ),
    (
      own_three + own_four + chooser_for(4),
      "line 13: expected nothing after #endif, since a bundle starts with sort_hand_2",
    ),
  )
  with_tool(() => {
    write_file("b.h", text)
    expect run_command("{command} b.h", input: "2 1\n") == rejected("b.h: {message}")
  })
}

test "a bundle is refused for its form, or else for its smallest wrong routine" with scenarios {
  command = each("check", "sort", "trial")
  (wrong_three, wrong_four) = (routine_for(3, [(0, 1), (1, 2)]), routine_for(4, []))
  (routines, message) = each(
    (routine_for(2, []) + own_three + own_four, "it doesn't sort the hand 1 0"),
    (own_two + wrong_three + own_four, "it doesn't sort the hand 1 1 0"),
    (own_two + wrong_three + wrong_four, "it doesn't sort the hand 1 1 0"),
    (own_two + own_three + wrong_four, "it doesn't sort the hand 1 0 0 0"),
    (own_two + wrong_three + chooser_for(3), "line 33: expected nothing after #endif"),
  )
  with_tool(() => {
    write_file("b.h", routines + chooser_for(4))
    expect run_command("{command} b.h", input: "2 1\n") == rejected("b.h: {message}")
  })
}

test "with a bundle, sort takes any mix of sizes" with scenarios {
  (input, output) = each(
    (
      "64 9 33 9\n255 0\n007\n\n255 3 255\n \t\r\n0 18 0 2\n5 4",
      "9 9 33 64\n0 255\n7\n\n3 255 255\n\n0 0 2 18\n4 5\n",
    ),
    ("", ""),
    ("\n", "\n"),
    ("2 1\n ", "1 2\n\n"),
  )
  with_tool(() => {
    expect run_command("sort bundle.h", input: input) == CommandResult { stdout: output }
  })
}

test "with a bundle, sort stops at too many tiles, or a word that isn't one" with scenarios {
  line = each("5 4 3 2 1", "256", "1 x", "-1")
  with_tool(() => {
    expect run_command("sort bundle.h", input: "2 1\n\n{line}\n3 1\n") == CommandResult {
      ..rejected("input line 3: expected up to 4 tiles from 0 to 255"),
      stdout: "1 2\n\n",
    }
  })
}

test "a tile after a carriage return stops sort, so two hands never come out as one"
    with scenarios {
  (three, up_to_four) = ("3 tiles from 0 to 255", "up to 4 tiles from 0 to 255")
  (file, input, stdout, message) = each(
    ("bundle.h", "2 1\r9 8\r", "", "line 1: expected {up_to_four}"),
    ("three.h", "9 8 7\r\n3 2\r1\n{"6 5 4\n".repeat(20)}", "7 8 9\n", "line 2: expected {three}"),
    (
      "bundle.h",
      "2 1\n\n\r{" ".repeat(70)}0005 4\n3 1\n",
      "1 2\n\n",
      "line 3: expected {up_to_four}",
    ),
    ("three.h", "3 2\r{" ".repeat(300_000)}1\n", "", "line 1: expected {three}"),
  )
  with_tool(() => {
    expect run_command("sort {file}", input: input)
      == CommandResult { ..rejected("input {message}"), stdout }
  })
}

test "a carriage return with no tile after it is space" with scenarios {
  with_tool(() => {
    expect run_command("sort bundle.h", input: "3 2 1\r\r\n\r\n9\u{c}8\t7 \r \n5 4\r")
      == CommandResult { stdout: "1 2 3\n\n7 8 9\n4 5\n" }
  })
}

test "the routine for two tiles takes a blank line only if it has a chooser" with scenarios {
  with_tool(() => {
    write_file("two.h", own_two)
    write_file("b.h", own_two + chooser_for(2))
    expect run_command("sort b.h", input: "\n7\n") == CommandResult { stdout: "\n7\n" }
    expect run_command("sort two.h", input: "\n7\n")
      == rejected("input line 1: expected 2 tiles from 0 to 255")
  })
}

test "bundle prints each routine, and then the chooser" with scenarios {
  two = "2 tiles, 1 comparator: the shortest found with seed 7 and budget 500"
  three = "3 tiles, 3 comparators: the shortest found with seed 7 and budget 500"
  with_tool(() => {
    expect run_command("bundle 3 --budget 500 --seed 7") == CommandResult {
      stdout: "// {two}.\n{own_two}// {three}.\n{own_three}{chooser_for(3)}",
      stderr: "{two}\n{three}\n",
    }
  })
}

test "a bundle has exactly what search prints for each size" with scenarios {
  size = each(2, 16)
  with_tool(() => {
    var stdout = "", stderr = ""
    for hand_size in 2..=size {
      found = run_command("search {hand_size} --budget 300 --seed 4")
      stdout.add("{found.stdout}\n")
      stderr.add(found.stderr)
    }

    expect run_command("bundle {size} --budget 300 --seed 4")
      == CommandResult { stdout: stdout + chooser_for(size), stderr }
  })
}

test "any other size of bundle is told the range" with scenarios {
  size = each("1", "0", "17", "-2", "2.5", "x", "99999999999999999999", "''", "17 --note 3")
  with_tool(() => {
    expect run_command("bundle {size}")
      == CommandResult { exit_code: 2, stderr: "sortnet: SIZE must be 2 to 16 (see --help)\n" }
  })
}

test "bundle has too few arguments without a size, even if a note took it" with scenarios {
  command = each("bundle", "bundle --note 3")
  with_tool(() => {
    expect run_command(command) == CommandResult {
      exit_code: 2,
      stderr: "sortnet: too few arguments for SIZE: expected 1 (see --help)\n",
    }
  })
}

test "bundle refuses a wrong option or a second size as search does" with scenarios {
  option = each("--budget -1", "--seed x", "--hands 5", "5")
  with_tool(() => {
    expect run_command("bundle 4 {option}") == run_command("search 4 {option}")
  })
}

table Word | text: Str {
  size     | "3"
  note     | "--note"
  seed     | "--seed"
  budget   | "--budget"
  joined   | "--seed=4"
  unknown  | "--hands"
  dashes   | "--"
}

// Only a size that's given and wrong tells the two apart, and here that's an option after `--`.
test "bundle refuses any other command line in the words of search" with scenarios {
  words = List.filled_by(each(0..=3), _ => each(Word.all).text)
  arguments = "--budget 0 {words.join(" ")}"
  with_tool(() => {
    (searched, bundled) = (run_command("search {arguments}"), run_command("bundle {arguments}"))
    expect bundled.exit_code == searched.exit_code
    if searched.stderr.starts_with("sortnet: SIZE has to be an integer") {
      expect bundled.stderr == "sortnet: SIZE must be 2 to 16 (see --help)\n"
    } else if searched.exit_code != 0 {
      expect bundled == searched
    }
  })
}

test "a note goes just below the opening comment" with scenarios {
  summary = "3 tiles, 3 comparators: the shortest found with seed 1 and budget 1000000"
  with_tool(() => {
    expect run_command("search 3 --note 'for the club simulator'") == CommandResult {
      stdout: guarded_three.replace("Three tiles.", "{summary}.\n// for the club simulator"),
      stderr: "{summary}\n",
    }

    expect run_command("search --note 'last tile' 1")
      == with_note(run_command("search 1"), "last tile")
  })
}

test "each routine of a bundle has the note, and the chooser has none" with scenarios {
  two = "2 tiles, 1 comparator: the shortest found with seed 7 and budget 500"
  three = "3 tiles, 3 comparators: the shortest found with seed 7 and budget 500"
  line = "// endgame hands\n"
  text = "// {two}.\n{line}{own_two}// {three}.\n{line}{own_three}{chooser_for(3)}"
  with_tool(() => {
    expect run_command("bundle 3 --budget 500 --note 'endgame hands' --seed 7")
      == CommandResult { stdout: text, stderr: "{two}\n{three}\n" }

    write_file("b.h", text)
    expect run_command("sort b.h", input: "64 3 17\n\n9 2\n")
      == CommandResult { stdout: "3 17 64\n\n2 9\n" }
  })
}

// Returns what a command prints with a note, given what it prints without one.
fn with_note(plain: CommandResult, note: Str) -> CommandResult {
  var stdout = ""
  for line in plain.stdout.lines() {
    stdout.add("{line}\n")
    if line.starts_with("//") and note != "" { stdout.add("// {note}\n") }
  }

  CommandResult { stdout, stderr: plain.stderr }
}

// The simulated machine takes an argument in the escaped form that main gets from a real one.
fn run_with_note(command: Str, note: [u8]) -> CommandResult {
  run_command("{command} {shlex.join(["--note", system.decode_file_name(note)])}")
}

test "a note is printed as it was typed, and an empty one adds no line" with scenarios {
  command = each("search 4 --budget 9", "bundle 4 --budget 9")
  note = each(
    "",
    `Café league:  "house rules" #2, 100% {jokers} & runs/groups (see below)? Keep it until the spring tournament is over, and then search again with a larger budget.`,
    " ",
    "\t padded  ",
    "-O2 only",
    "--help",
    "--",
    `C:\sims\club`,
    "what??/why??!",
    "/* #endif //",
    "\u{202b}שלום\u{202c}\u{200f}",
    "\u{2068}a\u{202e}b\u{2069}\u{2069}\u{202c}",
    "\u{10fee9}",  // std/cli escapes this character.
  )
  with_tool(() => {
    expect run_with_note(command, note) == with_note(run_command(command), note)
  })
}

test "the argument after --note is the note, even if it's an option" with scenarios {
  with_tool(() => {
    expect run_command("search 2 --budget 0 --note --seed=4")
      == with_note(run_command("search 2 --budget 0"), "--seed=4")
  })
}

test "a note that C wouldn't read as one line of comment is refused" with scenarios {
  command = each("search 3", "bundle 3")
  breaks = "has a line break, which would end its comment"
  joins = "ends in a backslash or ??/, so C would join the next line to its comment"
  (note, reason) = each(
    ("a\nint x;", breaks),
    ("a\n// b", breaks),
    ("a\n", breaks),
    ("a\rb", breaks),
    (`C:\sims\`, joins),
    ("a\\ \t\u{b}\u{c}", joins),
    ("what??/", joins),
    ("what???/ ", joins),
  )
  with_tool(() => {
    expect run_with_note(command, note)
      == CommandResult { exit_code: 2, stderr: "sortnet: --note {reason}\n" }
  })
}

test "a note that leaves a text direction open is refused" with scenarios {
  note =
    each("\u{202a}C:", "a\u{202e}b\u{2069}", "\u{2067}\u{202c}", "\u{202d}\u{2066}\u{202c}\u{2069}")
  reason = "leaves an invisible text-direction control open, which GCC would warn of"
  with_tool(() => {
    expect run_with_note("bundle 3", note)
      == CommandResult { exit_code: 2, stderr: "sortnet: --note {reason}\n" }
  })
}

test "a note that isn't UTF-8 is refused" with scenarios {
  command = each("search 3", "bundle 3")
  with_tool(() => {
    expect run_with_note(command, ['C', 'a', 'f', 0xe9]) == CommandResult {
      exit_code: 2,
      stderr: "sortnet: --note isn't UTF-8, so the routine couldn't be read back\n",
    }
  })
}

test "a note needs its text, and is only for search and bundle" with scenarios {
  command = each(
    "search 3 --note",
    "bundle 3 --note",
    "search 3 --note --seed 4",
    "bundle 3 --note --budget 500",
    "search --note --seed 4 3",
    "bundle --note --budget 500 3",
    "check three.h --note checked",
    "sort three.h --note sorted",
    "trial three.h --note tried",
  )
  with_tool(() => {
    result = run_command(command, input: "3 2 1\n")
    expect result.exit_code == 2 and result.stdout == "" and result.stderr.contains("--note")
  })
}

test "a note that took another option's name is told that it needs a value" with scenarios {
  command = each("search 3", "bundle 3")
  (word, message) = each(
    ("--seed", "--note needs a value after it: TEXT"),
    ("--budget", "--note needs a value after it: TEXT"),
    ("--note", "too many arguments for SIZE: expected 1"),
    ("--seed=4", "too many arguments for SIZE: expected 1"),
    ("--hands", "too many arguments for SIZE: expected 1"),
    ("--help", "too many arguments for SIZE: expected 1"),
  )
  with_tool(() => {
    expect run_command("{command} --note {word} 4")
      == CommandResult { exit_code: 2, stderr: "sortnet: {message} (see --help)\n" }
  })
}

test "a note may fill the limit on a routine's file, but not pass it" with scenarios {
  (command, routine_count) = each(("search 3 --budget 0", 1), ("bundle 16 --budget 0", 15))
  with_tool(() => {
    plain = run_command(command)
    longest = "x".repeat((1_048_576 - plain.stdout.size) / routine_count - "// \n".size)
    full = run_with_note(command, longest)
    expect full == with_note(plain, longest)
    write_file("full.h", full.stdout)
    expect run_command("check full.h").exit_code == 0
    expect run_with_note(command, "{longest}x") == CommandResult {
      exit_code: 2,
      stderr: "sortnet: --note is too long: a routine's file may have at most 1,048,576 bytes\n",
    }
  })
}

test "any note is refused, or adds only its own line and passes check" (note: Text) with scenarios {
  with_tool(() => {
    for command in ["search 2 --budget 0", "bundle 3 --budget 0"] {
      result = run_with_note(command, note)
      if result.exit_code == 2 {
        expect result.stdout == "" and result.stderr.starts_with("sortnet: --note ")
        expect note.contains("??/")
          or note.chars.any(
            c => c is '\n' | '\r' | '\\' | '\u{202a}'..='\u{202e}' | '\u{2066}'..='\u{2068}'
          )
      } else {
        expect result == with_note(run_command(command), note)
        write_file("noted.h", result.stdout)
        expect run_command("check noted.h").exit_code == 0
      }
    }
  })
}
