// The routines that `search` prints.
import server/scenarios { CommandResult, run_command, write_file }
import ../helpers { guarded_three, routine_for }
import ../main { with_tool }

test "search prints a routine with a guard, and names of its own" with scenarios {
  two = """
    // 2 tiles, 1 comparator: the shortest found with seed 1 and budget 0.
    #ifndef SORTNET_HAND_2
    #define SORTNET_HAND_2
    #define SORTNET_MIN(a, b) ((a) < (b) ? (a) : (b))
    #define SORTNET_MAX(a, b) ((a) > (b) ? (a) : (b))

    static inline void sort_hand_2(unsigned char *h) \{
      \{ unsigned char t = SORTNET_MIN(h[0], h[1]); h[1] = SORTNET_MAX(h[0], h[1]); h[0] = t; }
    }
    #endif

    """

  summary = "3 tiles, 3 comparators: the shortest found with seed 1 and budget 0"
  with_tool(() => {
    expect run_command("search 2 --budget 0").stdout == two
    expect run_command("search 3 --budget 0") == CommandResult {
      stdout: guarded_three.replace("Three tiles", summary),
      stderr: "{summary}\n",
    }
  })
}

test "search prints a routine that check accepts and sort can run" with scenarios {
  with_tool(() => {
    found = run_command("search 9 --budget 5000 --seed 3")
    summary = "9 tiles, 25 comparators: the shortest found with seed 3 and budget 5000"
    expect found.exit_code == 0 and found.stderr == "{summary}\n"
    expect found.stdout.starts_with("// {summary}.\n")
    expect run_command("search 9 --budget 5000 --seed 3") == found

    write_file("nine.h", found.stdout)
    expect run_command("check nine.h").stdout
      == "9 tiles, 25 comparators: sorts all 512 hands of zeros and ones\n"
    expect run_command("sort nine.h", input: "9 8 7 7 5 4 255 2 0").stdout
      == "0 2 4 5 7 7 8 9 255\n"
  })
}

test "a seed gives the routine that it always has" with scenarios {
  wires = "01 23 67 45 02 13 57 46 37 04 15 26 35 68 36 58 56 13 78 24 12 34 23 01 45"
  steps = wires.words().map(pair => (Int(pair[0] - '0'), Int(pair[1] - '0')))
  with_tool(() => {
    found = run_command("search 9 --budget 5000 --seed 3")
    expect "{found.stdout.cut('\n').1 else ""}\n" == routine_for(9, steps)
  })
}

test "a hand of one tile needs no steps" with scenarios {
  with_tool(() => {
    write_file("one.h", run_command("search 1").stdout)
    expect run_command("check one.h").stdout
      == "1 tile, 0 comparators: sorts all 2 hands of zeros and ones\n"
  })
}
