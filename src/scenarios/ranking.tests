// Which of two contradictory requests wins.
import server/scenarios { run_command }
import ../commands { expect_output, tapering, two_slabs, with_tool }

test "a forced request can be late or overruled, and is always quoted with the word"
    with scenarios {
  events = """
    slab C 9
    ann: force batch A B
    ann: force put B before C
    ann: force put C before B
    mill: start
    ann: force put C before A
    """
  with_tool(() => {
    expect run_command("", input: two_slabs + events).stdout.contains("""
      Edits that came too late:
        ann #4 (force put C before A): the mill had already started A
      Edits dropped for other reasons:
        ann #1 (force batch A B): overruled by ann #3 (force put C before B)
        ann #2 (force put B before C): overruled by ann #3 (force put C before B)
      Edits kept:
        ann #3 (force put C before B)
      """)
  })
}

test "the mill wins a tie, and a loser names all the edits that rule it out" with scenarios {
  events = """
    planner ann
    ann: put C before A
    mill: put B before C
    mill: put A before B
    """
  expected = """
    == In the end, on every node (mill, ann) ==
    Queue:
      1  A  1500 mm
      2  B  1470 mm
      3  C  1440 mm
      4  D  1410 mm
    Width violations: none
    Edits that came too late: none
    Edits dropped for other reasons:
      ann #1 (put C before A): overruled by mill #2 (put A before B) with mill #1 (put B before C)
    Edits kept:
      mill #1 (put B before C)
      mill #2 (put A before B)
    Simulation: ticks 1, messages 4, lost 0, duplicated 0, crashes 0

    """
  expect_output(tapering("widen 50 narrow 100", 4) + events, expected)
}
