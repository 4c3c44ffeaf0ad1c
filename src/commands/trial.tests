// What `trial` reports.
import server/scenarios { CommandResult, run_command, write_file }
import ../helpers { routine_for }
import ../main { with_tool }
import ../standard
import ../trial

test "trial reports how many hands it compared" with scenarios {
  with_tool(() => {
    tally = trial.compare(standard.pairwise(3), 1500, 8)
    counts = "1,500 dealt, {tally.with_duplicates} with duplicates"
    expect run_command("trial three.h --hands 1500 --seed 8") == CommandResult {
      stdout: "3 tiles, 3 comparators: matches insertion sort on every hand ({counts})\n",
    }

    expect run_command("trial three.h --hands -1").exit_code == 2
  })
}

test "of two numbers of hands, trial uses the last" with scenarios {
  counts = "80,001 dealt, 0 with duplicates"
  with_tool(() => {
    write_file("one.h", routine_for(1, []))
    expect run_command("trial one.h --hands 5 --hands 80001") == CommandResult {
      stdout: "1 tile, 0 comparators: matches insertion sort on every hand ({counts})\n",
    }
  })
}

test "trial deals the full number of hands for each routine of a bundle" with scenarios {
  report = """
    2 tiles, 1 comparator: matches insertion sort on every hand (1,000 dealt, 9 with duplicates)
    3 tiles, 3 comparators: matches insertion sort on every hand (1,000 dealt, 31 with duplicates)
    4 tiles, 5 comparators: matches insertion sort on every hand (1,000 dealt, 64 with duplicates)

    """

  with_tool(() => {
    expect run_command("trial bundle.h --hands 1000 --seed 7") == CommandResult { stdout: report }
  })
}
