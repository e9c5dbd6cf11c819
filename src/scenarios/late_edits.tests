// Edits that come after the mill has started their slabs, and what's salvaged of a batch.
import server/scenarios
import ../commands { expect_output, tapering }

test "each kind of edit can be late, and a batch goes on without the slabs it has lost"
    with scenarios {
  events = """
    planner ann
    mill: start 2
    ann: batch A C F
    ann: cancel A
    ann: put C before B
    ann: cancel D
    ann: cancel E
    ann: batch D E G I
    """
  expected = """
    == In the end, on every node (mill, ann) ==
    Queue:
      1  A  1500 mm  started
      2  B  1470 mm  started
      3  C  1440 mm
      4  F  1350 mm
      5  G  1320 mm
      6  I  1260 mm
      7  H  1290 mm
    Width violations: none
    Edits that came too late:
      ann #1 (batch A C F): the mill had already split the batch after starting A, but the rest stay together
      ann #2 (cancel A): the mill had already started A
      ann #3 (put C before B): the mill had already started B
    Edits dropped for other reasons: none
    Edits kept:
      ann #4 (cancel D)
      ann #5 (cancel E)
      ann #6 (batch D E G I): D, E are canceled, but the rest stay together
    Simulation: ticks 1, messages 4, lost 0, duplicated 0, crashes 0

    """
  expect_output(tapering("widen 50 narrow 100", 9) + events, expected)
}
