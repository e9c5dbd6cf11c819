// Taking back an edit.
import server/scenarios
import ../commands { expect_output, output_of, tapering }

test "a withdrawn put is undone before the mill rolls it" with scenarios {
  events = """
    planner ann
    ann: put D before B
    wait
    show mill
    ann: withdraw 1
    wait
    mill: start 3
    """
  expected = """
    == Line 10, on mill ==
    Queue:
      1  A  1500 mm
      2  D  1410 mm
      3  B  1470 mm
      4  C  1440 mm
      5  E  1380 mm
    Width violations: none
    Edits that came too late: none
    Edits dropped for other reasons: none
    Edits kept:
      ann #1 (put D before B)

    == In the end, on every node (mill, ann) ==
    Queue:
      1  A  1500 mm  started
      2  B  1470 mm  started
      3  C  1440 mm  started
      4  D  1410 mm
      5  E  1380 mm
    Width violations: none
    Edits that came too late: none
    Edits dropped for other reasons:
      ann #1 (put D before B): withdrawn by ann #2 (withdraw 1)
    Edits kept:
      ann #2 (withdraw 1)
    Simulation: ticks 3, messages 9, lost 0, duplicated 0, crashes 0

    """
  expect_output(tapering("widen 100 narrow 100", 5) + events, expected)
}

test "an overruled request comes back on each node that hears of the withdrawal" with scenarios {
  events = """
    planner ann
    planner bob
    bob: put D before C
    wait
    ann: put C before D
    wait
    offline bob
    ann: withdraw 1
    wait
    show bob
    """
  expected = """
    == Line 16, on bob ==
    Queue:
      1  A  1500 mm
      2  B  1470 mm
      3  C  1440 mm
      4  D  1410 mm
      5  E  1380 mm
    Width violations: none
    Edits that came too late: none
    Edits dropped for other reasons:
      bob #1 (put D before C): overruled by ann #1 (put C before D)
    Edits kept:
      ann #1 (put C before D)

    == In the end, on every node (mill, ann, bob) ==
    Queue:
      1  A  1500 mm
      2  B  1470 mm
      3  D  1410 mm
      4  C  1440 mm
      5  E  1380 mm
    Width violations: none
    Edits that came too late: none
    Edits dropped for other reasons:
      ann #1 (put C before D): withdrawn by ann #2 (withdraw 1)
    Edits kept:
      bob #1 (put D before C)
      ann #2 (withdraw 1)
    Simulation: ticks 4, messages 29, lost 0, duplicated 0, crashes 0

    """
  expect_output(tapering("widen 100 narrow 100", 5) + events, expected)
}

test "a canceled slab returns, with the requests that it had spoiled" with scenarios {
  events = """
    planner ann
    planner bob
    bob: put E before D
    bob: batch B E
    wait
    ann: cancel E
    show ann
    ann: withdraw 1
    """
  expected = """
    == Line 13, on ann ==
    Queue:
      1  A  1500 mm
      2  B  1470 mm
      3  C  1440 mm
      4  D  1410 mm
    Width violations: none
    Edits that came too late: none
    Edits dropped for other reasons:
      bob #1 (put E before D): E is canceled
      bob #2 (batch B E): E is canceled
    Edits kept:
      ann #1 (cancel E)

    == In the end, on every node (mill, ann, bob) ==
    Queue:
      1  A  1500 mm
      2  B  1470 mm
      3  E  1380 mm
      4  C  1440 mm
      5  D  1410 mm
    Width violations: none
    Edits that came too late: none
    Edits dropped for other reasons:
      ann #1 (cancel E): withdrawn by ann #2 (withdraw 1)
    Edits kept:
      bob #1 (put E before D)
      bob #2 (batch B E)
      ann #2 (withdraw 1)
    Simulation: ticks 2, messages 16, lost 0, duplicated 0, crashes 0

    """
  expect_output(tapering("widen 100 narrow 100", 5) + events, expected)
}

test "someone else's edit still counts, and an overruled edit can be withdrawn" with scenarios {
  events = """
    planner ann
    planner bob
    ann: cancel B
    bob: cancel B
    ann: withdraw 1
    bob: put D before C
    bob: put C before D
    bob: withdraw 2
    """
  expected = """
    == In the end, on every node (mill, ann, bob) ==
    Queue:
      1  A  1500 mm
      2  C  1440 mm
      3  D  1410 mm
      4  E  1380 mm
    Width violations: none
    Edits that came too late: none
    Edits dropped for other reasons:
      ann #1 (cancel B): withdrawn by ann #2 (withdraw 1)
      bob #2 (put D before C): withdrawn by bob #4 (withdraw 2)
    Edits kept:
      bob #1 (cancel B)
      ann #2 (withdraw 1)
      bob #3 (put C before D)
      bob #4 (withdraw 2)
    Simulation: ticks 1, messages 10, lost 0, duplicated 0, crashes 0

    """
  expect_output(tapering("widen 100 narrow 100", 5) + events, expected)
}

test "a forced request can be withdrawn" with scenarios {
  events = """
    planner ann
    ann: force put D before B
    show ann
    ann: withdraw 1
    """
  expected = """
    == Line 9, on ann ==
    Queue:
      1  A  1500 mm
      2  D  1410 mm
      3  B  1470 mm
      4  C  1440 mm
      5  E  1380 mm
    Width violations:
      A to D narrows by 90 mm, and the limit is 80
      D to B widens by 60 mm, and the limit is 50
    Edits that came too late: none
    Edits dropped for other reasons: none
    Edits kept:
      ann #1 (force put D before B)

    == In the end, on every node (mill, ann) ==
    Queue:
      1  A  1500 mm
      2  B  1470 mm
      3  C  1440 mm
      4  D  1410 mm
      5  E  1380 mm
    Width violations: none
    Edits that came too late: none
    Edits dropped for other reasons:
      ann #1 (force put D before B): withdrawn by ann #2 (withdraw 1)
    Edits kept:
      ann #2 (withdraw 1)
    Simulation: ticks 1, messages 3, lost 0, duplicated 0, crashes 0

    """
  expect_output(tapering("widen 50 narrow 80 enforce", 5) + events, expected)
}

test "a withdrawal with nothing to take back is refused, and uses no number" with scenarios {
  events = """
    planner ann
    planner bob
    ann: cancel C
    wait
    bob: withdraw 1
    ann: withdraw 2
    ann: withdraw 1
    ann: withdraw 1
    ann: withdraw 2
    ann: cancel D
    """
  expected = """
    Line 11: bob has no edit #1 to withdraw

    Line 12: ann has no edit #2 to withdraw

    Line 14: ann has no edit #1 to withdraw

    Line 15: ann has no edit #2 to withdraw

    == In the end, on every node (mill, ann, bob) ==
    Queue:
      1  A  1500 mm
      2  B  1470 mm
      3  C  1440 mm
      4  E  1380 mm
    Width violations: none
    Edits that came too late: none
    Edits dropped for other reasons:
      ann #1 (cancel C): withdrawn by ann #2 (withdraw 1)
    Edits kept:
      ann #2 (withdraw 1)
      ann #3 (cancel D)
    Simulation: ticks 2, messages 16, lost 0, duplicated 0, crashes 0

    """
  expect_output(tapering("widen 100 narrow 100", 5) + events, expected)
}

test "a node that's down refuses a withdrawal, and an accepted one survives a crash"
    with scenarios {
  events = """
    planner ann
    ann: batch A D
    crash ann
    ann: withdraw 1
    restart ann
    ann: withdraw 1
    crash ann
    restart ann
    show ann
    """
  expected = """
    Line 10: ann is down, so the edit wasn't accepted

    == Line 15, on ann ==
    Queue:
      1  A  1500 mm
      2  B  1470 mm
      3  C  1440 mm
      4  D  1410 mm
      5  E  1380 mm
    Width violations: none
    Edits that came too late: none
    Edits dropped for other reasons:
      ann #1 (batch A D): withdrawn by ann #2 (withdraw 1)
    Edits kept:
      ann #2 (withdraw 1)

    == In the end, on every node (mill, ann) ==
    Queue:
      1  A  1500 mm
      2  B  1470 mm
      3  C  1440 mm
      4  D  1410 mm
      5  E  1380 mm
    Width violations: none
    Edits that came too late: none
    Edits dropped for other reasons:
      ann #1 (batch A D): withdrawn by ann #2 (withdraw 1)
    Edits kept:
      ann #2 (withdraw 1)
    Simulation: ticks 1, messages 3, lost 0, duplicated 0, crashes 2

    """
  expect_output(tapering("widen 100 narrow 100", 5) + events, expected)
}

test "a request that was only safe with the withdrawn one is dropped for width" with scenarios {
  events = "planner ann\nann: batch A D\nann: put C before B\nann: withdraw 2\n"
  expect output_of(tapering("widen 50 narrow 100 enforce", 6) + events)
    .contains("ann #1 (batch A D): D to B would widen by 60 mm, and the limit is 50\n")
}
