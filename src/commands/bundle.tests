// The bundles that `bundle` prints.
import server/scenarios { CommandResult, run_command }
import ../helpers { chooser_for, own_three, own_two }
import ../main { with_tool }

test "bundle prints each routine, and then the chooser" with scenarios {
  two = "2 tiles, 1 comparator: the shortest found with seed 7 and budget 500"
  three = "3 tiles, 3 comparators: the shortest found with seed 7 and budget 500"
  with_tool(() => {
    expect run_command("bundle 3 --budget 500 --seed 7") == CommandResult {
      stdout: "// {two}.\n{own_two}// {three}.\n{own_three}{chooser_for(3)}",
      stderr: "{two}\n{three}\n",
    }
  })
}

test "a bundle has exactly what search prints for each size" with scenarios {
  size = each(2, 16)
  with_tool(() => {
    var stdout = "", stderr = ""
    for hand_size in 2..=size {
      found = run_command("search {hand_size} --budget 300 --seed 4")
      stdout.add("{found.stdout}\n")
      stderr.add(found.stderr)
    }

    expect run_command("bundle {size} --budget 300 --seed 4")
      == CommandResult { stdout: stdout + chooser_for(size), stderr }
  })
}
