// What a node that's down refuses, and what it still knows afterward.
import server/scenarios { CommandResult, run_command }
import ../commands { expect_output, tapering, two_slabs, with_tool }

test "a node's own view, and steps that can't be done" with scenarios {
  events = """
    ann: cancel B
    show ann
    crash ann
    ann: cancel A
    show ann
    mill: start 3
    crash mill
    mill: start
    """
  expected = """
    == Line 6, on ann ==
    Queue:
      1  A  9 mm
    Width violations: none
    Edits that came too late: none
    Edits dropped for other reasons: none
    Edits kept:
      ann #1 (cancel B)

    Line 8: ann is down, so the edit wasn't accepted

    Line 9: ann is down, and shows nothing

    Line 10: the queue ran out after 2 of 3 starts

    Line 12: mill is down, so no slab was started

    == In the end, on every node (mill, ann) ==
    Queue:
      1  A  9 mm  started
      2  B  9 mm  started
    Width violations: none
    Edits that came too late:
      ann #1 (cancel B): the mill had already started B
    Edits dropped for other reasons: none
    Edits kept: none
    Simulation: ticks 1, messages 4, lost 0, duplicated 0, crashes 2

    """
  with_tool(() => {
    expect run_command("", input: two_slabs + events) == CommandResult { stdout: expected }
  })
}

test "a start that the mill refused while it was down isn't retried" with scenarios {
  events = """
    planner ann
    crash mill
    mill: start
    show mill
    restart mill
    mill: start 4
    """
  expected = """
    Line 7: mill is down, so no slab was started

    Line 8: mill is down, and shows nothing

    Line 10: the queue ran out after 3 of 4 starts

    == In the end, on every node (mill, ann) ==
    Queue:
      1  A  1500 mm  started
      2  B  1470 mm  started
      3  C  1440 mm  started
    Width violations: none
    Edits that came too late: none
    Edits dropped for other reasons: none
    Edits kept: none
    Simulation: ticks 1, messages 3, lost 0, duplicated 0, crashes 1

    """
  expect_output(tapering("widen 50 narrow 100", 3) + events, expected)
}
