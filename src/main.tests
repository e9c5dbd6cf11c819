// The command's options and errors. The scenarios for each rule are in scenarios/.
import server/scenarios { CommandResult, run_command, write_file }
import ./commands { tapering, two_slabs, with_tool }

const shift: [u8] = embed "../examples/shift.txt"

test "the example's outcome is the same whatever the network does" (seed: u64) with scenarios {
  with_tool(() => {
    write_file("shift.txt", shift)
    calm = run_command("shift.txt").stdout.cut_text("Simulation:").0
    stormy = run_command("shift.txt --loss 50 --duplicates 20 --delay 2 --seed {seed}")
    expect stormy.exit_code == 0 and stormy.stdout.starts_with(calm)
    expect calm.contains("bob #1 (cancel S1): the mill had already started S1")
  })
}

test "a seed repeats its faults" with scenarios {
  with_tool(() => {
    write_file("shift.txt", shift)
    first = run_command("shift.txt --loss 30 --crashes 20 --seed 5")
    expect first.exit_code == 0
      and first == run_command("shift.txt --loss 30 --crashes 20 --seed 5")
    expect first != run_command("shift.txt --loss 30 --crashes 20 --seed 6")
  })
}

test "every kind of fault can happen in one run, and each is counted" with scenarios {
  events = """
    planner ann
    planner bob
    ann: batch B D
    bob: batch D F
    mill: start
    wait 6
    """
  expected = """
    == In the end, on every node (mill, ann, bob) ==
    Queue:
      1  A  1500 mm  started
      2  B  1470 mm
      3  D  1410 mm
      4  F  1350 mm
      5  C  1440 mm
      6  E  1380 mm
    Width violations:
      F to C widens by 90 mm, and the limit is 50
    Edits that came too late: none
    Edits dropped for other reasons: none
    Edits kept:
      bob #1 (batch D F)
      ann #1 (batch B D)
    Simulation: ticks 7, messages 54, lost 20, duplicated 4, crashes 2

    """
  with_tool(() => {
    write_file("shift.txt", tapering("widen 50 narrow 100", 6) + events)
    expect run_command("shift.txt --loss 30 --duplicates 20 --delay 2 --crashes 15 --seed 7")
      == CommandResult { stdout: expected }
  })
}

test "a lost message makes an edit late" with scenarios {
  with_tool(() => {
    input = two_slabs + "ann: cancel A\nwait\nmill: start\n"
    expect run_command("", input: input).stdout.contains("Edits kept:\n  ann #1 (cancel A)\n")
    expect run_command("--loss 100", input: input).stdout.contains("late:\n  ann #1 (cancel A)")
  })
}

test "bad input exits with 2" with scenarios {
  with_tool(() => {
    expect run_command("x")
      == CommandResult { exit_code: 2, stderr: "replan: \"x\": no such file or folder\n" }
    expect run_command("", input: two_slabs + "ann: cancel C")
      == CommandResult { exit_code: 2, stderr: "replan: line 5: there's no slab named C\n" }
    expect run_command("", input: two_slabs + "ann: cancel A\nann: withdraw 0") == CommandResult {
      exit_code: 2,
      stderr: "replan: line 6: expected a whole number of 1 or more, and not 0\n",
    }

    write_file("binary", [u8(255)])
    expect run_command("binary")
      == CommandResult { exit_code: 2, stderr: "replan: the scenario isn't UTF-8\n" }
    expect run_command("--loss 101", input: two_slabs).exit_code == 2
  })
}
