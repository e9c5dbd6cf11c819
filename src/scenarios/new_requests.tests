// Requests that reach a running mill, and the second choice of drops that they can cause.
import server/scenarios
import ../commands { expect_output, tapering }

test "a new request can't overrule the one that keeps the mill safe" with scenarios {
  events = """
    planner ann
    planner bob
    ann: put D before C
    ann: put C before B
    wait
    mill: start 2
    bob: put B before C
    wait
    mill: start
    """
  expected = """
    == In the end, on every node (mill, ann, bob) ==
    Queue:
      1  A  1500 mm  started
      2  D  1410 mm  started
      3  C  1440 mm  started
      4  B  1470 mm
      5  E  1380 mm
      6  F  1350 mm
      7  G  1320 mm
    Width violations: none
    Edits that came too late: none
    Edits dropped for other reasons:
      bob #1 (put B before C): D to B would widen by 60 mm, and the limit is 50
    Edits kept:
      ann #1 (put D before C)
      ann #2 (put C before B)
    Simulation: ticks 3, messages 26, lost 0, duplicated 0, crashes 0

    """
  expect_output(tapering("widen 50 narrow 100 enforce", 7) + events, expected)
}

test "new requests are dropped, and not the one that keeps the mill safe" with scenarios {
  events = """
    planner ann
    planner bob
    ann: batch E B
    ann: put D before C
    wait
    mill: start 3
    ann: put G before F
    bob: put G before F
    wait
    mill: start
    """
  expected = """
    == In the end, on every node (mill, ann, bob) ==
    Queue:
      1  A  1500 mm  started
      2  B  1470 mm  started
      3  E  1380 mm  started
      4  D  1410 mm  started
      5  C  1440 mm
      6  F  1350 mm
      7  G  1320 mm
    Width violations: none
    Edits that came too late: none
    Edits dropped for other reasons:
      bob #1 (put G before F): C to G would narrow by 120 mm, and the limit is 100
      ann #3 (put G before F): C to G would narrow by 120 mm, and the limit is 100
    Edits kept:
      ann #1 (batch E B)
      ann #2 (put D before C)
    Simulation: ticks 3, messages 28, lost 0, duplicated 0, crashes 0

    """
  expect_output(tapering("widen 50 narrow 100 enforce", 7) + events, expected)
}

test "a request is still new after the mill crashes, and can be forced" with scenarios {
  events = """
    slab H 1500
    planner ann
    planner bob
    ann: put D before C
    ann: put C before B
    wait
    mill: start 2
    crash mill
    restart mill
    bob: put B before C
    wait
    show bob
    bob: force put B before C
    wait
    mill: start
    """
  expected = """
    == Line 20, on bob ==
    Queue:
      1  A  1500 mm  started
      2  D  1410 mm  started
      3  C  1440 mm
      4  B  1470 mm
      5  E  1380 mm
      6  F  1350 mm
      7  G  1320 mm
      8  H  1500 mm
    Width violations:
      G to H widens by 180 mm, and the limit is 50
    Edits that came too late: none
    Edits dropped for other reasons:
      bob #1 (put B before C): D to B would widen by 60 mm, and the limit is 50
    Edits kept:
      ann #1 (put D before C)
      ann #2 (put C before B)

    == In the end, on every node (mill, ann, bob) ==
    Queue:
      1  A  1500 mm  started
      2  D  1410 mm  started
      3  B  1470 mm  started
      4  C  1440 mm
      5  E  1380 mm
      6  F  1350 mm
      7  G  1320 mm
      8  H  1500 mm
    Width violations:
      D to B widens by 60 mm, and the limit is 50 (both have started)
      G to H widens by 180 mm, and the limit is 50
    Edits that came too late: none
    Edits dropped for other reasons:
      ann #2 (put C before B): overruled by bob #2 (force put B before C)
    Edits kept:
      ann #1 (put D before C)
      bob #1 (put B before C)
      bob #2 (force put B before C)
    Simulation: ticks 4, messages 34, lost 0, duplicated 0, crashes 1

    """
  expect_output(tapering("widen 50 narrow 100 enforce", 7) + events, expected)
}

test "the mill's own edit is new if it comes after its latest start" with scenarios {
  events = """
    planner ann
    ann: put D before C
    ann: put C before B
    wait
    mill: start 2
    mill: put B before C
    mill: start
    """
  expected = """
    == In the end, on every node (mill, ann) ==
    Queue:
      1  A  1500 mm  started
      2  D  1410 mm  started
      3  C  1440 mm  started
      4  B  1470 mm
      5  E  1380 mm
      6  F  1350 mm
      7  G  1320 mm
    Width violations: none
    Edits that came too late: none
    Edits dropped for other reasons:
      mill #1 (put B before C): D to B would widen by 60 mm, and the limit is 50
    Edits kept:
      ann #1 (put D before C)
      ann #2 (put C before B)
    Simulation: ticks 2, messages 6, lost 0, duplicated 0, crashes 0

    """
  expect_output(tapering("widen 50 narrow 100 enforce", 7) + events, expected)
}

// Without the new requests, the withdrawal would have ann #3 dropped for width.
test "an old request that a new one makes safe is kept when the drops are chosen again"
    with scenarios {
  events = """
    planner ann
    ann: put D before C
    ann: put C before B
    ann: batch F I
    ann: batch G E
    wait
    mill: start 2
    ann: put B before C
    ann: withdraw 4
    ann: put H before G
    """
  expected = """
    == In the end, on every node (mill, ann) ==
    Queue:
      1  A  1500 mm  started
      2  D  1410 mm  started
      3  C  1440 mm
      4  B  1470 mm
      5  E  1380 mm
      6  F  1350 mm
      7  I  1260 mm
      8  H  1290 mm
      9  G  1320 mm
    Width violations: none
    Edits that came too late: none
    Edits dropped for other reasons:
      ann #4 (batch G E): withdrawn by ann #6 (withdraw 4)
      ann #5 (put B before C): D to B would widen by 60 mm, and the limit is 50
    Edits kept:
      ann #1 (put D before C)
      ann #2 (put C before B)
      ann #3 (batch F I)
      ann #6 (withdraw 4)
      ann #7 (put H before G)
    Simulation: ticks 2, messages 7, lost 0, duplicated 0, crashes 0

    """
  expect_output(tapering("widen 50 narrow 100 enforce", 9) + events, expected)
}
