// Which requests are dropped for width, and which never are.
import server/scenarios
import ../commands { expect_output, tapering }

test "a request that's dropped for width overrules nothing" with scenarios {
  events = """
    planner ann
    planner bob
    bob: put C before E
    ann: put C before B
    ann: put E before C
    """
  expected = """
    == In the end, on every node (mill, ann, bob) ==
    Queue:
      1  A  1500 mm
      2  C  1440 mm
      3  B  1470 mm
      4  D  1410 mm
      5  E  1380 mm
      6  F  1350 mm
    Width violations: none
    Edits that came too late: none
    Edits dropped for other reasons:
      ann #2 (put E before C): A to E would narrow by 120 mm, and the limit is 100
    Edits kept:
      bob #1 (put C before E)
      ann #1 (put C before B)
    Simulation: ticks 1, messages 10, lost 0, duplicated 0, crashes 0

    """
  expect_output(tapering("widen 50 narrow 100 enforce", 6) + events, expected)
}

test "two planners who ask the same thing are both dropped, and a late batch stays late"
    with scenarios {
  events = """
    planner ann
    planner bob
    mill: start 2
    bob: put I before G
    ann: put I before G
    ann: batch A C F
    """
  expected = """
    == In the end, on every node (mill, ann, bob) ==
    Queue:
      1  A  1500 mm  started
      2  B  1470 mm  started
      3  C  1440 mm
      4  D  1410 mm
      5  E  1380 mm
      6  F  1350 mm
      7  G  1320 mm
      8  H  1290 mm
      9  I  1260 mm
    Width violations: none
    Edits that came too late:
      ann #2 (batch A C F): the mill had already split the batch after starting A
    Edits dropped for other reasons:
      bob #1 (put I before G): I to G would widen by 60 mm, and the limit is 50
      ann #1 (put I before G): I to G would widen by 60 mm, and the limit is 50
    Edits kept: none
    Simulation: ticks 1, messages 12, lost 0, duplicated 0, crashes 0

    """
  expect_output(tapering("widen 50 narrow 100 enforce", 9) + events, expected)
}

test "without `enforce`, nothing is dropped for width" with scenarios {
  events = """
    planner ann
    planner bob
    ann: force put C before B
    bob: put D before C
    """
  expected = """
    == In the end, on every node (mill, ann, bob) ==
    Queue:
      1  A  1500 mm
      2  D  1410 mm
      3  C  1440 mm
      4  B  1470 mm
      5  E  1380 mm
      6  F  1350 mm
    Width violations:
      A to D narrows by 90 mm, and the limit is 80
      B to E narrows by 90 mm, and the limit is 80
    Edits that came too late: none
    Edits dropped for other reasons: none
    Edits kept:
      bob #1 (put D before C)
      ann #1 (force put C before B)
    Simulation: ticks 1, messages 10, lost 0, duplicated 0, crashes 0

    """
  expect_output(tapering("widen 50 narrow 80", 6) + events, expected)
}

test "of two edits that are only too steep together, the older is dropped" with scenarios {
  events = """
    planner ann
    planner bob
    ann: put C before B
    bob: put D before C
    show bob
    wait
    mill: start 3
    """
  expected = """
    == Line 12, on bob ==
    Queue:
      1  A  1500 mm
      2  B  1470 mm
      3  D  1410 mm
      4  C  1440 mm
      5  E  1380 mm
      6  F  1350 mm
    Width violations: none
    Edits that came too late: none
    Edits dropped for other reasons: none
    Edits kept:
      bob #1 (put D before C)

    == In the end, on every node (mill, ann, bob) ==
    Queue:
      1  A  1500 mm  started
      2  C  1440 mm  started
      3  B  1470 mm  started
      4  D  1410 mm
      5  E  1380 mm
      6  F  1350 mm
    Width violations: none
    Edits that came too late: none
    Edits dropped for other reasons:
      bob #1 (put D before C): A to D would narrow by 90 mm, and the limit is 80
    Edits kept:
      ann #1 (put C before B)
    Simulation: ticks 2, messages 18, lost 0, duplicated 0, crashes 0

    """
  expect_output(tapering("widen 50 narrow 80 enforce", 6) + events, expected)
}

test "a request that's dropped for width comes back once another makes it safe" with scenarios {
  events = """
    planner ann
    ann: batch A D
    wait
    show mill
    ann: put C before B
    wait
    mill: start 2
    """
  expected = """
    == Line 11, on mill ==
    Queue:
      1  A  1500 mm
      2  B  1470 mm
      3  C  1440 mm
      4  D  1410 mm
      5  E  1380 mm
      6  F  1350 mm
    Width violations: none
    Edits that came too late: none
    Edits dropped for other reasons:
      ann #1 (batch A D): D to B would widen by 60 mm, and the limit is 50
    Edits kept: none

    == In the end, on every node (mill, ann) ==
    Queue:
      1  A  1500 mm  started
      2  D  1410 mm  started
      3  C  1440 mm
      4  B  1470 mm
      5  E  1380 mm
      6  F  1350 mm
    Width violations: none
    Edits that came too late: none
    Edits dropped for other reasons: none
    Edits kept:
      ann #1 (batch A D)
      ann #2 (put C before B)
    Simulation: ticks 3, messages 9, lost 0, duplicated 0, crashes 0

    """
  expect_output(tapering("widen 50 narrow 100 enforce", 6) + events, expected)
}

test "what's forced or canceled is rolled, however steep" with scenarios {
  events = """
    slab G 1280
    slab H 1200
    planner ann
    planner bob
    ann: force put D before B
    ann: force put F before E
    wait
    bob: put E before F
    bob: cancel G
    wait
    mill: start 3
    """
  expected = """
    == In the end, on every node (mill, ann, bob) ==
    Queue:
      1  A  1500 mm  started
      2  D  1410 mm  started
      3  B  1470 mm  started
      4  C  1440 mm
      5  E  1380 mm
      6  F  1350 mm
      7  H  1200 mm
    Width violations:
      D to B widens by 60 mm, and the limit is 50 (both have started)
      F to H narrows by 150 mm, and the limit is 100
    Edits that came too late: none
    Edits dropped for other reasons:
      ann #2 (force put F before E): overruled by bob #1 (put E before F)
    Edits kept:
      ann #1 (force put D before B)
      bob #1 (put E before F)
      bob #2 (cancel G)
    Simulation: ticks 3, messages 24, lost 0, duplicated 0, crashes 0

    """
  expect_output(tapering("widen 50 narrow 100 enforce", 6) + events, expected)
}
