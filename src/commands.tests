// Helpers for the tests that run whole scenarios through the real main.
import server/scenarios { CommandResult, run_command }
import ./main

// Slabs from A on, each 30 mm narrower than the one before.
pub fn tapering(limits: Str, count: Size) -> Text {
  slabs = List.filled_by(count, at => "slab {"ABCDEFGHI"[at..at + 1]} {1500 - 30 * at}\n")
  "limits {limits}\n" + slabs.join("")
}

pub fn expect_output(input: Str, expected: Str) {
  scenarios.run(main.main, autostart: false, files: [], () => {
    expect run_command("", input: input) == CommandResult { stdout: expected }
  })
}

pub fn output_of(input: Str) -> Text {
  var output = ""
  scenarios.run(main.main, autostart: false, files: [], () => {
    output = run_command("", input: input).stdout
  })

  output
}
