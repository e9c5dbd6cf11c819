// These tests run the real main on a simulated machine.
import server/scenarios { CommandResult, run_command, write_file }

const shift: [u8] = embed "../examples/shift.txt"
const two_slabs = "limits widen 0 narrow 0\nslab A 9\nslab B 9\nplanner ann\n"

fn with_tool(scene: fn()) { scenarios.run(main, autostart: false, files: [], scene) }

test "the example's outcome is the same whatever the network does" (seed: u64) with scenarios {
  with_tool(() => {
    write_file("shift.txt", shift)
    calm = run_command("shift.txt").stdout.cut_text("Simulation:").0
    stormy = run_command("shift.txt --loss 50 --duplicates 20 --delay 2 --seed {seed}")
    expect stormy.exit_code == 0 and stormy.stdout.starts_with(calm)
    expect calm.contains("bob #1 (cancel S1): the mill had already started S1")
  })
}

test "a seed repeats its faults" with scenarios {
  with_tool(() => {
    write_file("shift.txt", shift)
    first = run_command("shift.txt --loss 30 --crashes 20 --seed 5")
    expect first.exit_code == 0
      and first == run_command("shift.txt --loss 30 --crashes 20 --seed 5")
    expect first != run_command("shift.txt --loss 30 --crashes 20 --seed 6")
  })
}

test "a lost message makes an edit late" with scenarios {
  with_tool(() => {
    input = two_slabs + "ann: cancel A\nwait\nmill: start\n"
    expect run_command("", input: input).stdout.contains("Edits kept:\n  ann #1 (cancel A)\n")
    expect run_command("--loss 100", input: input).stdout.contains("late:\n  ann #1 (cancel A)")
  })
}

test "a node's own view, and steps that can't be done" with scenarios {
  events = """
    ann: cancel B
    show ann
    crash ann
    ann: cancel A
    show ann
    mill: start 3
    crash mill
    mill: start
    """
  expected = """
    == Line 6, on ann ==
    Queue:
      1  A  9 mm
    Width violations: none
    Edits that came too late: none
    Edits dropped for other reasons: none
    Edits kept:
      ann #1 (cancel B)

    Line 8: ann is down, so the edit wasn't accepted

    Line 9: ann is down, and shows nothing

    Line 10: the queue ran out after 2 of 3 starts

    Line 12: mill is down, so no slab was started

    == In the end, on every node (mill, ann) ==
    Queue:
      1  A  9 mm  started
      2  B  9 mm  started
    Width violations: none
    Edits that came too late:
      ann #1 (cancel B): the mill had already started B
    Edits dropped for other reasons: none
    Edits kept: none
    Simulation: ticks 1, messages 4, lost 0, duplicated 0, crashes 2

    """
  with_tool(() => {
    expect run_command("", input: two_slabs + events) == CommandResult { stdout: expected }
  })
}

test "bad input exits with 2" with scenarios {
  with_tool(() => {
    expect run_command("x")
      == CommandResult { exit_code: 2, stderr: "replan: \"x\": no such file or folder\n" }
    expect run_command("", input: two_slabs + "ann: cancel C")
      == CommandResult { exit_code: 2, stderr: "replan: line 5: there's no slab named C\n" }
    expect run_command("", input: two_slabs + "ann: cancel A\nann: withdraw 0") == CommandResult {
      exit_code: 2,
      stderr: "replan: line 6: expected a whole number of 1 or more, and not 0\n",
    }

    write_file("binary", [u8(255)])
    expect run_command("binary")
      == CommandResult { exit_code: 2, stderr: "replan: the scenario isn't UTF-8\n" }
    expect run_command("--loss 101", input: two_slabs).exit_code == 2
  })
}

test "a forced request can be late or overruled, and is always quoted with the word"
    with scenarios {
  events = """
    slab C 9
    ann: force batch A B
    ann: force put B before C
    ann: force put C before B
    mill: start
    ann: force put C before A
    """
  with_tool(() => {
    expect run_command("", input: two_slabs + events).stdout.contains("""
      Edits that came too late:
        ann #4 (force put C before A): the mill had already started A
      Edits dropped for other reasons:
        ann #1 (force batch A B): overruled by ann #3 (force put C before B)
        ann #2 (force put B before C): overruled by ann #3 (force put C before B)
      Edits kept:
        ann #3 (force put C before B)
      """)
  })
}
