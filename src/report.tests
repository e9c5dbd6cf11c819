import random
import ./models { first_slabs, level_plant, random_request }
import ./node
import ./plant { Limits, SlabDetails }

// The mill starts some slabs, and only then hears the requests.
fn report_after(start_count: Int, requests: [Request]) -> Text {
  widths = [1000, 1100, 1090, 800, 790, 780]
  slabs = List.filled_by(6, at => SlabDetails { name: "ABCDEF"[at..at + 1], width: widths[at] })
  var mill = node.recover(0, level_plant(6), 1, [])
  for _ in 0..start_count { _ = mill.start_next() }
  for request in requests { _ = mill.submit(request) }
  describe(Plant { slabs, limits: Limits { widen: 50, narrow: 200 } }, ["ann"], mill.current_plan())
}

test "a report with each kind of line" {
  requests: List<Request> = [
    :cancel(0),
    :together([0, 2, 3]),
    :together([0, 2]),
    :before(5, 4),
    :cancel(4),
    :together([4, 5, 3]),
    :before(5, 2),
    :before(3, 5),
    :before(2, 3),
  ]
  expect report_after(2, requests) == """
    Queue:
      1  A  1000 mm  started
      2  B  1100 mm  started
      3  C  1090 mm
      4  D   800 mm
      5  F   780 mm
    Width violations:
      A to B widens by 100 mm, and the limit is 50 (both have started)
      C to D narrows by 290 mm, and the limit is 200
    Edits that came too late:
      ann #1 (cancel A): the mill had already started A
      ann #2 (batch A C D): the mill had already split the batch after starting A, but the rest stay together
      ann #3 (batch A C): the mill had already split the batch after starting A
    Edits dropped for other reasons:
      ann #4 (put F before E): E is canceled
      ann #7 (put F before C): overruled by ann #9 (put C before D) with ann #8 (put D before F)
    Edits kept:
      ann #5 (cancel E)
      ann #6 (batch E F D): E is canceled, but the rest stay together
      ann #8 (put D before F)
      ann #9 (put C before D)

    """
}

// The mill has started A, B and C, and the batch's only gap is between B and D.
test "a late batch names the slab that it was split after" {
  expect report_after(3, [:together([0, 1, 3, 4])]).contains(
    "(batch A B D E): the mill had already split the batch after starting B, but the rest stay"
  )
}

// The mill has started A to D, so C is apart from both A and E.
test "a batch that was split twice promises only what follows the last split" {
  expect report_after(4, [:together([0, 2, 4, 5])]).contains(
    "(batch A C E F): the mill had already split the batch after starting C, but the rest stay"
  )
}

test "a withdrawn edit is listed as that, even if it was late" {
  expect report_after(1, [:cancel(0), :withdraw(1)]).ends_with("""
    Edits that came too late: none
    Edits dropped for other reasons:
      ann #1 (cancel A): withdrawn by ann #2 (withdraw 1)
    Edits kept:
      ann #2 (withdraw 1)

    """)
}

test "an empty section says so" {
  cancels = List.filled_by(6, slab => Request.cancel(slab))
  text = report_after(0, cancels + [:together([1, 2])])
  expect text.starts_with("Queue: none\nWidth violations: none\nEdits that came too late: none\n")
  expect text.contains("ann #7 (batch B C): B, C are canceled\n")
}

// The lines under one heading.
fn listed_under(text: Str, title: Str) -> List<Text> {
  rest = text.cut_text("{title}:").1 else panic("a heading is missing")
  lines = rest.lines()[1..].list()
  end = lines.find_where(line => not line.starts_with("  ")) else lines.size
  lines[..end].map(line => Text(line.trim()))
}

test "the report leaves out no slab, violation, edit or reason" (seed: u64) {
  var rng = random.new(seed), mill = node.recover(0, level_plant(7), 1, [])
  for _ in 0..rng.below(16) {
    if rng.chance(0.2) { _ = mill.start_next() }
    _ = mill.submit(random_request(edit rng, first_slabs(7)))
  }

  slabs = List.filled_by(7, at => SlabDetails { name: "S{at}", width: rng.between(1, 6) })
  merged = mill.current_plan()
  text = describe(Plant { slabs, limits: Limits { widen: 1, narrow: 2 } }, ["ann"], merged)

  queued = merged.queue.map(slab => slabs[slab])
  rows = listed_under(text, "Queue")
  expect rows.size == queued.size
  var steep = List<Text>()
  for at, slab in queued {
    mark = if at < mill.known.starts.size { "  started" } else { "" }
    expect rows[at] == "{at + 1}  {slab.name}  {slab.width} mm{mark}"
    previous = queued.get(at - 1) else continue
    change = slab.width - previous.width
    pair = "{previous.name} to {slab.name}"
    note = if at < mill.known.starts.size { " (both have started)" } else { "" }
    if change > 1 {
      steep.push("{pair} widens by {change} mm, and the limit is 1{note}")
    }

    if change < -2 {
      steep.push("{pair} narrows by {-change} mm, and the limit is 2{note}")
    }
  }

  expect listed_under(text, "Width violations") == steep

  verdicts = merged.verdicts()
  expect text.count("\n  ann #") == verdicts.size
  for verdict in verdicts { expect_listed(text, verdict) }
}

fn expect_listed(text: Str, verdict: Verdict) {
  title = match verdict.outcome {
    :kept | :salvaged(:canceled(_)) => "Edits kept"
    :dropped(:canceled(_) | :overruled(_) | :too_steep(_) | :withdrawn(_)) =>
      "Edits dropped for other reasons"
    else => "Edits that came too late"
  }

  label = "ann #{verdict.change.id.number} ("
  lines = listed_under(text, title).filter(line => line.starts_with(label))
  expect lines.size == 1
  said = lines[0].cut(')').1 else panic("the label doesn't end")
  expect said.ends_with("the rest stay together") == (verdict.outcome is :salvaged(_))
  match verdict.outcome {
    :kept => expect said == ""
    :salvaged(reason) | :dropped(reason) => match reason {
      :too_late(slab) => expect said.contains("had already") and said.contains("S{slab}")
      :canceled(slab) => expect said.contains("canceled") and said.contains("S{slab}")
      :too_steep(violation) =>
        expect said.starts_with(": S{violation.from} to S{violation.to} would ")
      :withdrawn(by) =>
        expect said == ": withdrawn by ann #{by.number} (withdraw {verdict.change.id.number})"
      :overruled(rivals) => {
        expect said.starts_with(": overruled by ann #") and said.count("#") == rivals.size
        expect rivals.all(id => said.contains("#{id.number} ("))
      }
    }
  }
}
