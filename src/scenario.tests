const plant_lines = "limits widen 50 narrow 0\nslab A 900\nslab B 1000\nplanner ann\n"

test "a scenario with every kind of line" {
  events = """
    # A comment, and then a blank line.

    ann: put B before A  # Another comment.
    ann: batch B A
    mill: cancel B
    mill: start
    mill: start 2
    wait
    wait 3
    offline ann
    online ann
    crash mill
    restart mill
    show ann
    ann: force put A before B
    mill: force batch A B
    ann: withdraw 2
    """
  parsed = parse(plant_lines + events)
  expect parsed.site == Plant {
    slabs: [SlabDetails { name: "A", width: 900 }, SlabDetails { name: "B", width: 1000 }],
    limits: Limits { widen: 50, narrow: 0 },
  }

  expect parsed.node_names == ["mill", "ann"] and parsed.steps[0].line_number == 7
  expect parsed.steps.map(step => step.action) == [
    :submit(1, :before(1, 0), false),
    :submit(1, :together([1, 0]), false),
    :submit(0, :cancel(1), false),
    :start(1),
    :start(2),
    :wait(1),
    :wait(3),
    :offline(1),
    :online(1),
    :crash(0),
    :restart(0),
    :show(1),
    :submit(1, :before(0, 1), true),
    :submit(0, :together([0, 1]), true),
    :submit(1, :withdraw(2), false),
  ]
}

fn complaint(lines: Str) -> Text {
  _ = parse(plant_lines + lines) catch e { return e.message }
  "none"
}

test complaint {
  "limits widen 1 narrow 1"    => "line 5: the limits are already set"
  "limits 1 1"                 => "line 5: expected `limits widen N narrow N`"
  "slab A 1"                   => "line 5: there's already a slab named A"
  "slab C"                     => "line 5: expected `slab NAME WIDTH`"
  "slab C 0"                   => "line 5: expected a whole number of 1 or more, and not 0"
  "slab C -5"                  => "line 5: expected a whole number of 1 or more, and not -5"
  "wait 99999999999999999999"  => "line 5: 99999999999999999999 is too large"
  "wait 999999999999999999"    => "line 5: 999999999999999999 is too large"
  "planner mill"               => "line 5: there's already a node named mill"
  "planner"                    => "line 5: expected `planner NAME`"
  "planner a\u{1b}b"           => "line 5: it has a control character"
  "wait\nslab C 1"             => "line 6: `slab` has to come before any event"
  "bob: cancel A"              => "line 5: there's no node named bob"
  "ann: cancel C"              => "line 5: there's no slab named C"
  "ann: put A before A"        => "line 5: A is named twice"
  "ann: batch A B A"           => "line 5: A is named twice"
  "ann: start"                 => "line 5: only the mill can start a slab"
  "ann: force cancel A"        => "line 5: only `put` and `batch` can be forced"
  "mill: force start"          => "line 5: only `put` and `batch` can be forced"
  "ann: force force batch A B" => "line 5: only `put` and `batch` can be forced"
  "ann: force withdraw 1"      => "line 5: only `put` and `batch` can be forced"
  "ann: force"                 => "line 5: only `put` and `batch` can be forced"
}

test "a line that fits no form is refused" {
  expect complaint(each("ann:", "ann: batch A", "ann: force batch A", "ann cancel A", "show"))
    .starts_with("line 5: expected")
}

test "`withdraw` takes one whole number of 1 or more" {
  expect complaint("ann: withdraw " + each("", "0", "-1", "+1", "1.0", "1 2", "A", "#1"))
    .starts_with("line 5: expected")
}

test "the limits may end with `enforce`, and with nothing else" {
  expect parse("limits widen 1 narrow 2 enforce").site.limits
    == Limits { widen: 1, narrow: 2, is_enforced: true }
  expect complaint(each("limits widen 1 narrow 2 force", "limits widen 1 narrow 2 enforce enforce"))
    .starts_with("line 5: expected")
}

test "the limits are required" {
  expect parse("") fails Invalid { message: "there's no line `limits widen N narrow N`" }
}
