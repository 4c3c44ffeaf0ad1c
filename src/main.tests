// Runs the real main on a simulated machine, for the tests in commands/.
import server/scenarios { CommandResult, write_file }
import ./helpers { bundle_of_four }

fn standard_routine(hand_size: network.HandSize) -> Text {
  routine.emit(zero_one.verify(standard.pairwise(hand_size)), "The standard network.", Note(""))
}

// The machine starts with three.h, a routine for three tiles, wrong.h, which lacks its last step,
// and bundle.h, a bundle for up to four tiles.
pub fn with_tool(scene: fn()) {
  scenarios.run(main, autostart: false, () => {
    three = standard_routine(3)
    write_file("three.h", three)
    write_file("wrong.h", three.lines().filter(line => not line.contains("h[1] = t")).join("\n"))
    write_file("bundle.h", bundle_of_four)
    scene()
  })
}

pub fn rejected(message: Str) -> CommandResult {
  CommandResult { exit_code: 1, stderr: "sortnet: {message}\n" }
}
