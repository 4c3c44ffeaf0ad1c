// What `check`, `sort` and `trial` all do with a routine's file.
import server/scenarios { CommandResult, run_command, write_file }
import ../helpers {
  chooser_for, guarded_three, own_four, own_three, own_two, routine_for, unguarded_three,
}
import ../main { rejected, with_tool }

test "a routine that's wrong, malformed or missing is never used" with scenarios {
  command = each("check", "sort", "trial")
  with_tool(() => {
    write_file("notes", "// Hello.\nhello\n")
    expect run_command("{command} wrong.h") == rejected("wrong.h: it doesn't sort the hand 1 0 0")
    expect run_command("{command} notes") == rejected(
      "notes: line 2: expected the definition of TILE_MIN, or #ifndef SORTNET_HAND_N, with N from 1 to 16"
    )
    expect run_command("{command} x")
      == CommandResult { exit_code: 2, stderr: "sortnet: \"x\": no such file or folder\n" }
  })
}

test "a routine gives the same answers in either form" with scenarios {
  commented = guarded_three.replace("#endif\n", "\n// the end\n  #endif\n// really\n")
  text = each(guarded_three, unguarded_three, commented)
  with_tool(() => {
    write_file("saved.h", text)
    expect run_command("check saved.h")
      == CommandResult { stdout: "3 tiles, 3 comparators: sorts all 8 hands of zeros and ones\n" }
    expect run_command("sort saved.h", input: "64 9 9\n255 0 7\n")
      == CommandResult { stdout: "9 9 64\n0 7 255\n" }
    expect run_command("trial saved.h --hands 100") == run_command("trial three.h --hands 100")
  })
}

test "a routine in the unguarded form is checked too" with scenarios {
  wrong = unguarded_three.lines().filter(line => not line.contains("(h[0], h[2])")).join("\n")
  with_tool(() => {
    write_file("saved.h", wrong)
    expect run_command("check saved.h") == rejected("saved.h: it doesn't sort the hand 1 1 0")
  })
}

test "a routine with a wrong guard, or in a mixture of forms, is never used" with scenarios {
  command = each("check", "sort", "trial")
  with_tool(() => {
    write_file("guard.h", guarded_three.replace("HAND_3", "HAND_4"))
    write_file("open.h", guarded_three.replace("#endif\n", ""))
    write_file("more.h", guarded_three + "int x;\n")
    write_file("mixed.h", guarded_three.replace("SORTNET_MAX", "TILE_MAX"))
    expect run_command("{command} guard.h")
      == rejected("guard.h: line 7: expected the function sort_hand_4, to match the guard")
    expect run_command("{command} open.h") == rejected("open.h: line 12: expected #endif")
    expect run_command("{command} more.h")
      == rejected("more.h: line 13: expected nothing after #endif")
    expect run_command("{command} mixed.h", input: "3 2 1\n")
      == rejected("mixed.h: line 5: expected the definition of SORTNET_MAX")
  })
}

const too_large = "too large: a routine's file may have at most 1,048,576 bytes"

test "a routine may fill the limit, but not pass it by a byte" with scenarios {
  command = each("check", "sort", "trial --hands 100")
  text = each(guarded_three, unguarded_three)
  full = "{text}{"/".repeat(1_048_576 - text.size)}"
  with_tool(() => {
    write_file("full.h", full)
    write_file("over.h", "{full}\n")
    answer = run_command("{command} full.h", input: "3 2 1\n")
    expect answer.exit_code == 0 and answer == run_command("{command} three.h", input: "3 2 1\n")
    expect run_command("{command} over.h", input: "3 2 1\n") == rejected("over.h: {too_large}")
  })
}

test "a file that's too large is refused as that, even if it isn't text" with scenarios {
  command = each("check", "sort", "trial")
  with_tool(() => {
    write_file("hands", "3 2 1\n".repeat(200_000))
    write_file("large", List.filled(1_048_577, u8(255)))
    write_file("small", List.filled(9, u8(255)))
    expect run_command("{command} hands") == rejected("hands: {too_large}")
    expect run_command("{command} large") == rejected("large: {too_large}")
    expect run_command("{command} small").exit_code == 2
  })
}

test "a bundle whose form is broken is never used" with scenarios {
  command = each("check", "sort", "trial")
  (text, message) = each(
    (
      own_two + own_three + chooser_for(3).replace("hand_3(h)", "hand_2(h)"),
      "line 29: expected case 3: sort_hand_3(h); return 1;",
    ),
    (
      own_two + own_four + chooser_for(4),
      "line 11: expected #ifndef SORTNET_HAND_3, or #ifndef SORTNET_HAND_UP_TO_2",
    ),
    (
      own_three + own_four + chooser_for(4),
      "line 13: expected nothing after #endif, since a bundle starts with sort_hand_2",
    ),
  )
  with_tool(() => {
    write_file("b.h", text)
    expect run_command("{command} b.h", input: "2 1\n") == rejected("b.h: {message}")
  })
}

test "a bundle is refused for its form, or else for its smallest wrong routine" with scenarios {
  command = each("check", "sort", "trial")
  (wrong_three, wrong_four) = (routine_for(3, [(0, 1), (1, 2)]), routine_for(4, []))
  (routines, message) = each(
    (routine_for(2, []) + own_three + own_four, "it doesn't sort the hand 1 0"),
    (own_two + wrong_three + own_four, "it doesn't sort the hand 1 1 0"),
    (own_two + wrong_three + wrong_four, "it doesn't sort the hand 1 1 0"),
    (own_two + own_three + wrong_four, "it doesn't sort the hand 1 0 0 0"),
    (own_two + wrong_three + chooser_for(3), "line 33: expected nothing after #endif"),
  )
  with_tool(() => {
    write_file("b.h", routines + chooser_for(4))
    expect run_command("{command} b.h", input: "2 1\n") == rejected("b.h: {message}")
  })
}
