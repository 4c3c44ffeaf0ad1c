// The hands that `sort` reads and prints.
import server/scenarios { CommandResult, run_command, write_file }
import ../helpers { chooser_for, own_two }
import ../main { rejected, with_tool }

test "sort orders each line, and keeps duplicates" with scenarios {
  with_tool(() => {
    expect run_command("sort three.h", input: "9 200 4\r\n7 0 7")
      == CommandResult { stdout: "4 9 200\n0 7 7\n" }
    expect run_command("sort three.h", input: "") == CommandResult {}
  })
}

test "sort stops at a bad hand, after printing those before it" with scenarios {
  with_tool(() => {
    expect run_command("sort three.h", input: "3 2 1\n1 2\n6 5 4\n") == CommandResult {
      ..rejected("input line 2: expected 3 tiles from 0 to 255"),
      stdout: "1 2 3\n",
    }
  })
}

test "with a single routine, sort takes zeros in front of a tile, but no blank line"
    with scenarios {
  with_tool(() => {
    expect run_command("sort three.h", input: "\u{feff}64 0009 9\n255 0 7\n\n3 2 1\n")
      == CommandResult {
        ..rejected("input line 3: expected 3 tiles from 0 to 255"),
        stdout: "9 9 64\n0 7 255\n",
      }
  })
}

test "sort skips a byte-order mark, but only at the start" with scenarios {
  with_tool(() => {
    expect run_command("sort three.h", input: "\u{feff}3 2 1\n\u{feff}6 5 4\n") == CommandResult {
      ..rejected("input line 2: expected 3 tiles from 0 to 255"),
      stdout: "1 2 3\n",
    }
  })
}

test "an input with only a byte-order mark is empty" with scenarios {
  with_tool(() => {
    expect run_command("sort three.h", input: "\u{feff}") == CommandResult {}
  })
}

table Fragment | text: Str {
  hand         | "3 2 1"
  tile         | "7"
  space        | " "
  newline      | "\n"
  crlf         | "\r\n"
}

test "a byte-order mark before any input changes nothing" (fragments: List<Fragment>)
    with scenarios {
  var input = ""
  for fragment in fragments { input.add(fragment.text) }
  with_tool(() => {
    for file in ["three.h", "bundle.h"] {
      expect run_command("sort {file}", input: "\u{feff}{input}")
        == run_command("sort {file}", input: input)
    }
  })
}

test "sort keeps its lines in order, and counts them, across pieces" with scenarios {
  // The long line is larger than a piece.
  var input = "9{" ".repeat(300_000)}8 7\n", output = "7 8 9\n"
  for number in 0..30_000 {
    input.add("255 {number % 251} 0\n")
    output.add("0 {number % 251} 255\n")
  }

  with_tool(() => {
    expect run_command("sort three.h", input: "{input}oops\n{input}") == CommandResult {
      ..rejected("input line 30002: expected 3 tiles from 0 to 255"),
      stdout: output,
    }
  })
}

test "with a bundle, sort takes any mix of sizes" with scenarios {
  (input, output) = each(
    (
      "64 9 33 9\n255 0\n007\n\n255 3 255\n \t\r\n0 18 0 2\n5 4",
      "9 9 33 64\n0 255\n7\n\n3 255 255\n\n0 0 2 18\n4 5\n",
    ),
    ("", ""),
    ("\n", "\n"),
    ("2 1\n ", "1 2\n\n"),
  )
  with_tool(() => {
    expect run_command("sort bundle.h", input: input) == CommandResult { stdout: output }
  })
}

test "with a bundle, sort stops at too many tiles, or a word that isn't one" with scenarios {
  line = each("5 4 3 2 1", "256", "1 x", "-1")
  with_tool(() => {
    expect run_command("sort bundle.h", input: "2 1\n\n{line}\n3 1\n") == CommandResult {
      ..rejected("input line 3: expected up to 4 tiles from 0 to 255"),
      stdout: "1 2\n\n",
    }
  })
}

test "a tile after a carriage return stops sort, so two hands never come out as one"
    with scenarios {
  (three, up_to_four) = ("3 tiles from 0 to 255", "up to 4 tiles from 0 to 255")
  (file, input, stdout, message) = each(
    ("bundle.h", "2 1\r9 8\r", "", "line 1: expected {up_to_four}"),
    ("three.h", "9 8 7\r\n3 2\r1\n{"6 5 4\n".repeat(20)}", "7 8 9\n", "line 2: expected {three}"),
    (
      "bundle.h",
      "2 1\n\n\r{" ".repeat(70)}0005 4\n3 1\n",
      "1 2\n\n",
      "line 3: expected {up_to_four}",
    ),
    ("three.h", "3 2\r{" ".repeat(300_000)}1\n", "", "line 1: expected {three}"),
  )
  with_tool(() => {
    expect run_command("sort {file}", input: input)
      == CommandResult { ..rejected("input {message}"), stdout }
  })
}

test "a carriage return with no tile after it is space" with scenarios {
  with_tool(() => {
    expect run_command("sort bundle.h", input: "3 2 1\r\r\n\r\n9\u{c}8\t7 \r \n5 4\r")
      == CommandResult { stdout: "1 2 3\n\n7 8 9\n4 5\n" }
  })
}

test "the routine for two tiles takes a blank line only if it has a chooser" with scenarios {
  with_tool(() => {
    write_file("two.h", own_two)
    write_file("b.h", own_two + chooser_for(2))
    expect run_command("sort b.h", input: "\n7\n") == CommandResult { stdout: "\n7\n" }
    expect run_command("sort two.h", input: "\n7\n")
      == rejected("input line 1: expected 2 tiles from 0 to 255")
  })
}
