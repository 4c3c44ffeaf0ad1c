// `check`, on routines and bundles that pass.
import server/scenarios { CommandResult, run_command, write_file }
import ../helpers { chooser_for, own_four, own_three, own_two, routine_for }
import ../main { with_tool }

test "check accepts a routine that sorts" with scenarios {
  with_tool(() => {
    expect run_command("check three.h")
      == CommandResult { stdout: "3 tiles, 3 comparators: sorts all 8 hands of zeros and ones\n" }
  })
}

test "a routine may have a byte-order mark and Windows line ends" with scenarios {
  with_tool(() => {
    write_file("windows.h", "\u{feff}{own_four.replace("\n", "\r\n")}")
    expect run_command("check windows.h")
      == CommandResult { stdout: "4 tiles, 5 comparators: sorts all 16 hands of zeros and ones\n" }
  })
}

test "check reports each routine of a bundle, even one that was replaced" with scenarios {
  bubble = routine_for(4, [(0, 1), (1, 2), (2, 3), (0, 1), (1, 2), (0, 1)])
  chooser = chooser_for(4).replace("    default", "\n    // Too many tiles.\n\tdefault")
  report = """
    2 tiles, 1 comparator: sorts all 4 hands of zeros and ones
    3 tiles, 3 comparators: sorts all 8 hands of zeros and ones
    4 tiles, 6 comparators: sorts all 16 hands of zeros and ones

    """

  with_tool(() => {
    write_file("b.h", "{own_two}{own_three}// My own routine for four.\n{bubble}{chooser}")
    expect run_command("check b.h") == CommandResult { stdout: report }
  })
}
