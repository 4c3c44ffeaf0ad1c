// Command lines that are refused.
import server/scenarios { CommandResult, run_command }
import ../main { with_tool }

test "a wrong command line prints no routine" with scenarios {
  arguments = each("", "0", "17", "x", "4 --budget -1", "4 --seed -1", "4 --budget 1e99")
  command = each("search", "bundle")
  with_tool(() => {
    result = run_command("{command} {arguments}")
    expect result.exit_code == 2 and result.stdout == ""
  })
}

test "any other size of bundle is told the range" with scenarios {
  size = each("1", "0", "17", "-2", "2.5", "x", "99999999999999999999", "''", "17 --note 3")
  with_tool(() => {
    expect run_command("bundle {size}")
      == CommandResult { exit_code: 2, stderr: "sortnet: SIZE must be 2 to 16 (see --help)\n" }
  })
}

test "bundle has too few arguments without a size, even if a note took it" with scenarios {
  command = each("bundle", "bundle --note 3")
  with_tool(() => {
    expect run_command(command) == CommandResult {
      exit_code: 2,
      stderr: "sortnet: too few arguments for SIZE: expected 1 (see --help)\n",
    }
  })
}

test "bundle refuses a wrong option or a second size as search does" with scenarios {
  option = each("--budget -1", "--seed x", "--hands 5", "5")
  with_tool(() => {
    expect run_command("bundle 4 {option}") == run_command("search 4 {option}")
  })
}

table Word | text: Str {
  size     | "3"
  note     | "--note"
  seed     | "--seed"
  budget   | "--budget"
  joined   | "--seed=4"
  unknown  | "--hands"
  dashes   | "--"
}

// Only a size that's given and wrong tells the two apart, and here that's an option after `--`.
test "bundle refuses any other command line in the words of search" with scenarios {
  words = List.filled_by(each(0..=3), _ => each(Word.all).text)
  arguments = "--budget 0 {words.join(" ")}"
  with_tool(() => {
    (searched, bundled) = (run_command("search {arguments}"), run_command("bundle {arguments}"))
    expect bundled.exit_code == searched.exit_code
    if searched.stderr.starts_with("sortnet: SIZE has to be an integer") {
      expect bundled.stderr == "sortnet: SIZE must be 2 to 16 (see --help)\n"
    } else if searched.exit_code != 0 {
      expect bundled == searched
    }
  })
}

test "a note needs its text, and is only for search and bundle" with scenarios {
  command = each(
    "search 3 --note",
    "bundle 3 --note",
    "search 3 --note --seed 4",
    "bundle 3 --note --budget 500",
    "search --note --seed 4 3",
    "bundle --note --budget 500 3",
    "check three.h --note checked",
    "sort three.h --note sorted",
    "trial three.h --note tried",
  )
  with_tool(() => {
    result = run_command(command, input: "3 2 1\n")
    expect result.exit_code == 2 and result.stdout == "" and result.stderr.contains("--note")
  })
}

test "a note that took another option's name is told that it needs a value" with scenarios {
  command = each("search 3", "bundle 3")
  (word, message) = each(
    ("--seed", "--note needs a value after it: TEXT"),
    ("--budget", "--note needs a value after it: TEXT"),
    ("--note", "too many arguments for SIZE: expected 1"),
    ("--seed=4", "too many arguments for SIZE: expected 1"),
    ("--hands", "too many arguments for SIZE: expected 1"),
    ("--help", "too many arguments for SIZE: expected 1"),
  )
  with_tool(() => {
    expect run_command("{command} --note {word} 4")
      == CommandResult { exit_code: 2, stderr: "sortnet: {message} (see --help)\n" }
  })
}
