// When a start closes a dropped request, and what can still become of it.
import server/scenarios
import ../commands { expect_output, output_of, tapering }

test "an overruled batch that the mill has rolled past stays given up" with scenarios {
  events = """
    planner ann
    planner bob
    ann: batch A C E
    wait
    bob: put A before B
    bob: put B before C
    wait
    mill: start 2
    bob: withdraw 2
    """
  expected = """
    == In the end, on every node (mill, ann, bob) ==
    Queue:
      1  A  1500 mm  started
      2  B  1470 mm  started
      3  C  1440 mm
      4  D  1410 mm
      5  E  1380 mm
      6  F  1350 mm
    Width violations: none
    Edits that came too late: none
    Edits dropped for other reasons:
      ann #1 (batch A C E): overruled by bob #2 (put B before C)
      bob #2 (put B before C): withdrawn by bob #3 (withdraw 2)
    Edits kept:
      bob #1 (put A before B)
      bob #3 (withdraw 2)
    Simulation: ticks 3, messages 26, lost 0, duplicated 0, crashes 0

    """
  expect_output(tapering("widen 50 narrow 100", 6) + events, expected)
}

test "a start makes a drop for width final, even if the mill then crashes" with scenarios {
  events = """
    planner ann
    ann: batch A D
    wait
    mill: start
    crash mill
    restart mill
    ann: put C before B
    wait
    mill: start 2
    """
  expected = """
    == In the end, on every node (mill, ann) ==
    Queue:
      1  A  1500 mm  started
      2  C  1440 mm  started
      3  B  1470 mm  started
      4  D  1410 mm
      5  E  1380 mm
      6  F  1350 mm
    Width violations: none
    Edits that came too late: none
    Edits dropped for other reasons:
      ann #1 (batch A D): D to B would widen by 60 mm, and the limit is 50
    Edits kept:
      ann #2 (put C before B)
    Simulation: ticks 3, messages 10, lost 0, duplicated 0, crashes 1

    """
  expect_output(tapering("widen 50 narrow 100 enforce", 6) + events, expected)
}

// The mill drops the batch and starts A, and then hears of an edit that would have made it safe.
const after_final_drop = """
  planner ann
  ann: batch A D
  wait
  mill: start
  ann: put C before B

  """

test "a planner may ask again for what a start made final" with scenarios {
  events = after_final_drop + "ann: batch A D\n"
  expect output_of(tapering("widen 50 narrow 100 enforce", 6) + events).contains("""
    Edits dropped for other reasons:
      ann #1 (batch A D): D to B would widen by 60 mm, and the limit is 50
    Edits kept:
      ann #2 (put C before B)
      ann #3 (batch A D)
    """)
}

test "a final drop counts as kept once the mill has rolled it as asked" with scenarios {
  events = after_final_drop + "ann: force put D before C\nwait\nmill: start\n"
  expect output_of(tapering("widen 50 narrow 100 enforce", 6) + events)
    .contains("Edits dropped for other reasons: none\nEdits kept:\n  ann #1 (batch A D)\n")
}

test "a final drop keeps its reason when its slab is canceled" with scenarios {
  events = after_final_drop + "ann: cancel D\n"
  expect output_of(tapering("widen 50 narrow 100 enforce", 6) + events)
    .contains("ann #1 (batch A D): D to B would widen by 60 mm, and the limit is 50\n")
}

// The put is safe after C, but B to E is too steep.
const spoiled_for_width = """
  planner ann
  ann: put E before D
  ann: cancel C
  wait

  """

test "a drop for width is undone with the edit that caused it" with scenarios {
  events = spoiled_for_width + "ann: withdraw 2\n"
  expect output_of(tapering("widen 50 narrow 80 enforce", 5) + events)
    .contains("Edits kept:\n  ann #1 (put E before D)\n")
}

test "a drop that a start made final outlasts the edit that caused it" with scenarios {
  events = spoiled_for_width + "mill: start\nann: withdraw 2\n"
  expect output_of(tapering("widen 50 narrow 80 enforce", 5) + events).contains("""
    Edits dropped for other reasons:
      ann #1 (put E before D): B to E would narrow by 90 mm, and the limit is 80
      ann #2 (cancel C): withdrawn by ann #3 (withdraw 2)
    """)
}
