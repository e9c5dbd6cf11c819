// The command's options and errors. The scenarios for each rule are in scenarios/.
import server/scenarios { CommandResult, run_command, write_file }
import ./commands { two_slabs, with_tool }

const shift: [u8] = embed "../examples/shift.txt"

test "the example's outcome is the same whatever the network does" (seed: u64) with scenarios {
  with_tool(() => {
    write_file("shift.txt", shift)
    calm = run_command("shift.txt").stdout.cut_text("Simulation:").0
    stormy = run_command("shift.txt --loss 50 --duplicates 20 --delay 2 --seed {seed}")
    expect stormy.exit_code == 0 and stormy.stdout.starts_with(calm)
    expect calm.contains("bob #1 (cancel S1): the mill had already started S1")
  })
}

test "a seed repeats its faults" with scenarios {
  with_tool(() => {
    write_file("shift.txt", shift)
    first = run_command("shift.txt --loss 30 --crashes 20 --seed 5")
    expect first.exit_code == 0
      and first == run_command("shift.txt --loss 30 --crashes 20 --seed 5")
    expect first != run_command("shift.txt --loss 30 --crashes 20 --seed 6")
  })
}

test "a lost message makes an edit late" with scenarios {
  with_tool(() => {
    input = two_slabs + "ann: cancel A\nwait\nmill: start\n"
    expect run_command("", input: input).stdout.contains("Edits kept:\n  ann #1 (cancel A)\n")
    expect run_command("--loss 100", input: input).stdout.contains("late:\n  ann #1 (cancel A)")
  })
}

test "bad input exits with 2" with scenarios {
  with_tool(() => {
    expect run_command("x")
      == CommandResult { exit_code: 2, stderr: "replan: \"x\": no such file or folder\n" }
    expect run_command("", input: two_slabs + "ann: cancel C")
      == CommandResult { exit_code: 2, stderr: "replan: line 5: there's no slab named C\n" }
    expect run_command("", input: two_slabs + "ann: cancel A\nann: withdraw 0") == CommandResult {
      exit_code: 2,
      stderr: "replan: line 6: expected a whole number of 1 or more, and not 0\n",
    }

    write_file("binary", [u8(255)])
    expect run_command("binary")
      == CommandResult { exit_code: 2, stderr: "replan: the scenario isn't UTF-8\n" }
    expect run_command("--loss 101", input: two_slabs).exit_code == 2
  })
}
