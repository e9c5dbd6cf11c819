import ./node
import ./plant { Limits, SlabDetails }

// The mill starts some slabs, and only then hears the requests.
fn report_after(start_count: Int, requests: [Request]) -> Text {
  widths = [1000, 1100, 1090, 800, 790, 780]
  slabs = List.filled_by(6, at => SlabDetails { name: "ABCDEF"[at..at + 1], width: widths[at] })
  var mill = node.recover(0, 6, 1, [])
  for _ in 0..start_count { _ = mill.start_next() }
  for request in requests { _ = mill.submit(request) }
  describe(Plant { slabs, limits: Limits { widen: 50, narrow: 200 } }, ["ann"], mill.current_plan())
}

test "a report with each kind of line" {
  requests: List<Request> = [
    :cancel(0),
    :together([0, 2, 3]),
    :together([0, 2]),
    :before(5, 4),
    :cancel(4),
    :together([4, 5, 3]),
    :before(5, 2),
    :before(3, 5),
    :before(2, 3),
  ]
  expect report_after(2, requests) == """
    Queue:
      1  A  1000 mm  started
      2  B  1100 mm  started
      3  C  1090 mm
      4  D   800 mm
      5  F   780 mm
    Width violations:
      A to B widens by 100 mm, and the limit is 50 (both have started)
      C to D narrows by 290 mm, and the limit is 200
    Edits that came too late:
      ann #1 (cancel A): the mill had already started A
      ann #2 (batch A C D): the mill had already split the batch after starting A, but the rest stay together
      ann #3 (batch A C): the mill had already split the batch after starting A
    Edits dropped for other reasons:
      ann #4 (put F before E): E is canceled
      ann #7 (put F before C): overruled by ann #9 (put C before D) with ann #8 (put D before F)
    Edits kept:
      ann #5 (cancel E)
      ann #6 (batch E F D): E is canceled, but the rest stay together
      ann #8 (put D before F)
      ann #9 (put C before D)

    """
}

test "an empty section says so" {
  cancels = List.filled_by(6, slab => Request.cancel(slab))
  text = report_after(0, cancels + [:together([1, 2])])
  expect text.starts_with("Queue: none\nWidth violations: none\nEdits that came too late: none\n")
  expect text.contains("ann #7 (batch B C): B, C are canceled\n")
}
