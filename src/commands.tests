// Helpers for the tests that run whole scenarios through the real main.
import server/scenarios { CommandResult, run_command }
import ./main

pub const two_slabs = "limits widen 0 narrow 0\nslab A 9\nslab B 9\nplanner ann\n"

// Slabs from A on, each 30 mm narrower than the one before.
pub fn tapering(limits: Str, count: Size) -> Text {
  slabs = List.filled_by(count, at => "slab {"ABCDEFGHI"[at..at + 1]} {1500 - 30 * at}\n")
  "limits {limits}\n" + slabs.join("")
}

// Runs the scene on a simulated machine, where `run_command` starts the real main.
pub fn with_tool(scene: fn()) { scenarios.run(main.main, autostart: false, files: [], scene) }

pub fn expect_output(input: Str, expected: Str) {
  with_tool(() => {
    expect run_command("", input: input) == CommandResult { stdout: expected }
  })
}

pub fn output_of(input: Str) -> Text {
  var output = ""
  with_tool(() => { output = run_command("", input: input).stdout })
  output
}
