// When a canceled slab loses its place, and where it returns.
import server/scenarios
import ../commands { expect_output, output_of, tapering }

test "a slab that returns too wide for the mill goes last" with scenarios {
  events = """
    planner ann
    planner bob
    ann: cancel A
    wait
    mill: start 3
    ann: withdraw 1
    wait
    mill: start
    """
  expected = """
    == In the end, on every node (mill, ann, bob) ==
    Queue:
      1  B  1470 mm  started
      2  C  1440 mm  started
      3  D  1410 mm  started
      4  E  1380 mm  started
      5  F  1350 mm
      6  G  1320 mm
      7  A  1500 mm
    Width violations:
      G to A widens by 180 mm, and the limit is 50
    Edits that came too late: none
    Edits dropped for other reasons:
      ann #1 (cancel A): withdrawn by ann #2 (withdraw 1)
    Edits kept:
      ann #2 (withdraw 1)
    Simulation: ticks 3, messages 26, lost 0, duplicated 0, crashes 0

    """
  expect_output(tapering("widen 50 narrow 100 enforce", 7) + events, expected)
}

test "a slab keeps its place while it could follow the one just started" with scenarios {
  events = """
    planner ann
    planner bob
    ann: cancel A
    wait
    mill: start
    ann: withdraw 1
    wait
    mill: start 2
    """
  expected = """
    == In the end, on every node (mill, ann, bob) ==
    Queue:
      1  B  1470 mm  started
      2  A  1500 mm  started
      3  C  1440 mm  started
      4  D  1410 mm
      5  E  1380 mm
      6  F  1350 mm
      7  G  1320 mm
    Width violations: none
    Edits that came too late: none
    Edits dropped for other reasons:
      ann #1 (cancel A): withdrawn by ann #2 (withdraw 1)
    Edits kept:
      ann #2 (withdraw 1)
    Simulation: ticks 3, messages 26, lost 0, duplicated 0, crashes 0

    """
  expect_output(tapering("widen 50 narrow 100 enforce", 7) + events, expected)
}

test "a request can bring forward a slab that has lost its place" with scenarios {
  events = """
    slab E 1450
    slab F 1490
    slab G 1420
    slab H 1350
    planner ann
    planner bob
    ann: cancel A
    wait
    mill: start 2
    ann: withdraw 1
    wait
    show mill
    ann: put A before G
    wait
    mill: start 6
    """
  expected = """
    == Line 17, on mill ==
    Queue:
      1  B  1470 mm  started
      2  C  1440 mm  started
      3  D  1410 mm
      4  E  1450 mm
      5  F  1490 mm
      6  G  1420 mm
      7  H  1350 mm
      8  A  1500 mm
    Width violations:
      H to A widens by 150 mm, and the limit is 50
    Edits that came too late: none
    Edits dropped for other reasons:
      ann #1 (cancel A): withdrawn by ann #2 (withdraw 1)
    Edits kept:
      ann #2 (withdraw 1)

    == In the end, on every node (mill, ann, bob) ==
    Queue:
      1  B  1470 mm  started
      2  C  1440 mm  started
      3  D  1410 mm  started
      4  E  1450 mm  started
      5  F  1490 mm  started
      6  A  1500 mm  started
      7  G  1420 mm  started
      8  H  1350 mm  started
    Width violations: none
    Edits that came too late: none
    Edits dropped for other reasons:
      ann #1 (cancel A): withdrawn by ann #2 (withdraw 1)
    Edits kept:
      ann #2 (withdraw 1)
      ann #3 (put A before G)
    Simulation: ticks 4, messages 34, lost 0, duplicated 0, crashes 0

    """
  expect_output(tapering("widen 50 narrow 100 enforce", 4) + events, expected)
}

test "without `enforce`, a slab never loses its place" with scenarios {
  events = """
    planner ann
    planner bob
    ann: cancel A
    wait
    mill: start 3
    ann: withdraw 1
    wait
    mill: start
    """
  expected = """
    == In the end, on every node (mill, ann, bob) ==
    Queue:
      1  B  1470 mm  started
      2  C  1440 mm  started
      3  D  1410 mm  started
      4  A  1500 mm  started
      5  E  1380 mm
      6  F  1350 mm
      7  G  1320 mm
    Width violations:
      D to A widens by 90 mm, and the limit is 50 (both have started)
      A to E narrows by 120 mm, and the limit is 100
    Edits that came too late: none
    Edits dropped for other reasons:
      ann #1 (cancel A): withdrawn by ann #2 (withdraw 1)
    Edits kept:
      ann #2 (withdraw 1)
    Simulation: ticks 3, messages 26, lost 0, duplicated 0, crashes 0

    """
  expect_output(tapering("widen 50 narrow 100", 7) + events, expected)
}

test "a slab only loses its place if the mill has heard that it's canceled" with scenarios {
  events = "planner ann\nann: cancel A\nmill: force put C before A\nmill: start\nann: withdraw 1\n"
  expect output_of(tapering("widen 50 narrow 100 enforce", 4) + events)
    .contains("  1  C  1440 mm  started\n  2  A  1500 mm\n")
}

test "a slab's place stays lost if the mill hadn't heard of the withdrawal, and crashes"
    with scenarios {
  events = """
    planner ann
    ann: cancel A
    wait
    ann: withdraw 1
    mill: start 2
    crash mill
    """
  expect output_of(tapering("widen 50 narrow 100 enforce", 4) + events)
    .contains("  2  C  1440 mm  started\n  3  D  1410 mm\n  4  A  1500 mm\n")
}

test "a slab that returns behind the mill goes last if it's too steep to go next" with scenarios {
  events = "mill: cancel A\nmill: start 2\nmill: withdraw 1\n"
  expect output_of(tapering("widen 50 narrow 100 enforce", 4) + events).contains("""
      2  C  1440 mm  started
      3  D  1410 mm
      4  A  1500 mm
    Width violations:
      D to A widens by 90 mm, and the limit is 50
    """)
}

test "slabs that have lost their place keep their order, whichever lost it first" with scenarios {
  events = """
    slab A 1470
    slab B 1500
    slab C 1440
    slab D 1410
    slab E 1380
    slab F 1350
    planner ann
    ann: cancel B
    ann: cancel A
    wait
    mill: start 2
    ann: withdraw 1
    ann: withdraw 2
    """
  expected = """
    == In the end, on every node (mill, ann) ==
    Queue:
      1  C  1440 mm  started
      2  D  1410 mm  started
      3  E  1380 mm
      4  F  1350 mm
      5  A  1470 mm
      6  B  1500 mm
    Width violations:
      F to A widens by 120 mm, and the limit is 50
    Edits that came too late: none
    Edits dropped for other reasons:
      ann #1 (cancel B): withdrawn by ann #3 (withdraw 1)
      ann #2 (cancel A): withdrawn by ann #4 (withdraw 2)
    Edits kept:
      ann #3 (withdraw 1)
      ann #4 (withdraw 2)
    Simulation: ticks 2, messages 7, lost 0, duplicated 0, crashes 0

    """
  expect_output("limits widen 50 narrow 100 enforce\n" + events, expected)
}
