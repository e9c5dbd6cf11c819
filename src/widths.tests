// Compares each node with a slow model of the rules in NOTES.md. Those are worded in terms of the
// merge without `enforce`, so the model uses that, and planners.tests checks it.
import random
import ./facts { Edit, EditId, Request, mill }
import ./history { History }
import ./models {
  can_follow, first_slabs, grants, random_force, random_request, safe_plant, uneven_plant,
  withdrawal_of,
}
import ./node { Node }
import ./plan { Plan }
import ./plant { Limits, SlabDetails }
import ./salvage { Outcome }
import ./shifts { Checker, Mix, Unchecked, check_random_shift, new_shift }

// When it's choosing again, `tolerated` has the violations that there would be without
// `new_requests`.
type Model { known: History, new_requests: List<EditId> = [], tolerated: List<Violation>? = none }

fn Model.withdrawal_of(self, id: EditId) -> EditId? { withdrawal_of(@known.edits[id.author], id) }

// The merge without `enforce`, where each of the `absent` edits asks for nothing. Nor do
// withdrawals or the edits that they name, so this doesn't rely on how the merge treats those.
fn Model.merge(self, absent: [EditId]) -> Plan {
  limits = Limits { ..@known.site.limits, is_enforced: false }
  var plain = History(Frozen.of(Plant { slabs: @known.site.slabs, limits }), @known.edits.size)
  for made in @known.edits.flatten() {
    is_void = made.request is :withdraw(_) or @withdrawal_of(made.id) is not none
    request: Request = if is_void or absent.has(made.id) { :together([]) } else { made.request }
    expect plain.learn(:edited(Edit { ..made, request }))
  }

  for start in @known.starts { expect plain.learn(:started(start)) }
  plan.merge(plain)
}

fn Model.violations_ahead(self, merged: Plan) -> List<Violation> {
  var found = List<Violation>()
  for at in max(merged.started_count, 1)..merged.queue.size {
    (from, to) = (merged.queue[at - 1], merged.queue[at])
    if not can_follow(@known.site.value, from, to) { found.push(Violation { from, to }) }
  }

  found
}

fn Model.avoidable(self, merged: Plan) -> List<Violation> {
  optional = merged.verdicts().filter(
    verdict => verdict.change.request is not :cancel(_)
      and (not verdict.change.is_forced or verdict.outcome is :dropped(_))
  )
  unavoidable = @violations_ahead(@merge(optional.map(verdict => verdict.change.id)))
  @violations_ahead(merged).filter(violation => match @tolerated {
    some(tolerated) => not (unavoidable.has(violation) and tolerated.has(violation))
    none => not unavoidable.has(violation)
  })
}

// The unforced requests, oldest first.
fn Model.unforced(self) -> List<EditId> {
  @known.newest_first()
    .reversed()
    .filter(made => not made.is_forced and made.request is not :cancel(_))
    .map(made => made.id)
}

// All that's dropped for width, given the drops that are `final`, and the model that chose it.
fn Model.choice(self, final: [EditId]) -> (Model, List<EditId>) {
  usual = @dropped(final, [])
  without_new = @dropped(final + @new_requests, [])
  tolerated = @violations_ahead(@merge(without_new))
  if @violations_ahead(@merge(usual)).all(each => tolerated.has(each)) { return (self, usual) }

  again = Model { ..self, tolerated }
  first = without_new.filter(id => not final.has(id) and not @new_requests.has(id))
  (again, again.dropped(final, first))
}

// It begins with `final` and `first` dropped, and only the latter can come back.
fn Model.dropped(self, final: [EditId], first: [EditId]) -> List<EditId> {
  var dropped = final + first
  while @avoidable(@merge(dropped)).first() is some(violation) {
    dropped.extend(@drops_for(violation, copy dropped))
  }

  loop {
    count = dropped.size
    for id in reverse @unforced() {
      if dropped.has(id) and not final.has(id) and @reason(id, dropped) is none {
        dropped.retain(other => other != id)
      }
    }

    if dropped.size == count { return dropped }
  }
}

fn Model.drops_for(self, violation: Violation, dropped: [EditId]) -> List<EditId> {
  now = @merge(dropped)
  suspects = if @tolerated is none { @unforced() } else { @new_requests }
  left = suspects.filter(id => not dropped.has(id))
  cures = left.filter(
    id => outcome_of(now, id) is not :dropped(_)
      and not @violations_ahead(@merge(dropped + [id])).has(violation)
  )
  if cures.min_by(id => @violations_ahead(@merge(dropped + [id])).size) is some(id) { return [id] }

  var group = List<EditId>()
  while @avoidable(@merge(dropped + group)).has(violation) { group.push(left[group.size]) }
  for id in group.reversed() {
    others = group.filter(other => other != id)
    if not @avoidable(@merge(dropped + others)).has(violation) { group = others }
  }

  group
}

fn Model.reason(self, id: EditId, dropped: [EditId]) -> Violation? {
  @avoidable(@merge(dropped.filter(other => other != id))).first()
}

fn outcome_of(merged: Plan, id: EditId) -> Outcome {
  verdicts = merged.verdicts()
  (verdicts.first_where(verdict => verdict.change.id == id) else panic("no verdict")).outcome
}

fn is_rolled_as_asked(merged: Plan, request: Request) -> Bool {
  started = merged.queue[..merged.started_count]
  grants(merged.queue, request) and match request {
    :before(first, _) => started.has(first)
    :together(batch) => batch.count(slab => started.has(slab)) >= 2
      and batch.all(slab => started.has(slab) or not merged.queue.has(slab))
    :cancel(_) | :withdraw(_) => false
  }
}

// The start that made a drop final, and what the mill said of the request at the time.
data FinalDrop { position: Int, outcome: Outcome }

// What the model has to remember of the mill's starts.
type Starts {
  final: Map<EditId, FinalDrop> = Map(),
  heard: List<List<EditId>> = [],  // The edits that the mill knew at each start.
}

Starts is Checker {
  fn note_edit(edit self, _author: Node, _id: EditId) {}

  fn note_start(edit self, was: Node, now: Node) {
    dropped = @check_drops(was)
    position = was.known.starts.size
    if now.known.starts.size == position { return }
    @heard.push(was.known.edits.flatten().map(made => made.id))
    merged = was.current_plan()
    for id in dropped {
      if not @final.has(id) {
        @final[id] = FinalDrop { position, outcome: outcome_of(merged, id) }
      }
    }
  }

  fn check(self, viewer: Node) { _ = @check_drops(viewer) }
}

// The unforced requests that the mill hadn't heard of at the latest of the starts in `known`.
fn Starts.new_requests(self, known: History) -> List<EditId> {
  heard = @heard[..known.starts.size].last() else return []
  Model { known }.unforced().filter(id => not heard.has(id))
}

// Returns all that the node has dropped for width.
fn Starts.check_drops(self, viewer: Node) -> List<EditId> {
  known = viewer.known
  merged = viewer.current_plan()
  final = @final.keys().filter(each => @final[each].position < merged.started_count)
  (model, dropped) = Model { known, new_requests: @new_requests(known) }.choice(final)
  expect model.avoidable(merged) == []

  expected = model.merge(dropped)
  expect merged.queue == expected.queue
  for verdict in merged.verdicts() {
    made = verdict.change
    if model.withdrawal_of(made.id) is some(by) {
      expect verdict.outcome == :dropped(:withdrawn(by))
    } else if not dropped.has(made.id) {
      expect verdict.outcome == outcome_of(expected, made.id)
    } else if final.has(made.id) and is_rolled_as_asked(merged, made.request) {
      expect verdict.outcome.is_granted()
    } else if final.has(made.id) {
      expect verdict.outcome == @final[made.id].outcome
    } else if outcome_of(model.merge([]), made.id) is :salvaged(:too_late(slab))
        | :dropped(:too_late(slab)) {
      expect verdict.outcome == :dropped(:too_late(slab))
    } else {
      expect model.reason(made.id, dropped) is some(violation)
        and verdict.outcome == :dropped(:too_steep(violation))
    }
  }

  dropped
}

// Planners often repeat each other, since that's when no one drop ends a violation.
const planning = Mix {
  step_count: 25,
  requests: 6,
  pulls: 5,
  repeat_chance: 0.25,
  force_chance: 0.15,
  max_last_starts: 8,
}

test "every node drops what the model does, whatever it has heard" (seed: u64) {
  var rng = random.new(seed)
  shift = new_shift(uneven_plant(edit rng, 8), 3, Starts {})
  check_random_shift(edit rng, shift, planning)
}

test "a withdrawn edit counts for as little as one that asked for nothing" (seed: u64) {
  var rng = random.new(seed)
  shift = new_shift(uneven_plant(edit rng, 8), 3, Starts {})
  check_random_shift(edit rng, shift, Mix { ..planning, withdrawal_chance: 0.2 })
}

// Most of these can't reach a given violation, and the search doesn't try those.
test "requests among nearby slabs are dropped as the model drops them" (seed: u64) {
  var rng = random.new(seed)
  slabs = first_slabs(20)
  var shift = new_shift(uneven_plant(edit rng, slabs.size), 1, Starts {})
  for _ in 0..3 {
    for _ in 0..6 {
      from = rng.below(slabs.size - 4)
      request = random_request(edit rng, slabs[from..from + 5])
      _ = shift.nodes[mill].submit(request, random_force(edit rng, request, 0.15))
    }

    for _ in 0..rng.between(1, 3) { shift.start() }
  }
}

// These rarely come up above, where few slabs start out of order.
test "new requests that reach a running mill are dropped as the model drops them" (seed: u64) {
  var rng = random.new(seed)
  slabs = first_slabs(9)
  site = if rng.chance(0.7) {
    safe_plant(edit rng, slabs.size)
  } else {
    uneven_plant(edit rng, slabs.size)
  }

  var shift = new_shift(site, 1, Starts {})
  for from in 0..6 {
    for _ in 0..rng.below(5) {
      request = random_request(edit rng, slabs[from..].first_items(5))
      for _ in 0..rng.between(1, 2) {
        _ = shift.nodes[mill].submit(request, random_force(edit rng, request, 0.1))
      }
    }

    shift.start()
  }
}

// The mill starts some slabs, and then hears the requests, and a last one that puts 7 just after 5,
// which is too steep. Returns the numbers of those that are dropped for width.
fn dropped_after(start_count: Int, requests: [Request]) -> List<Int> {
  slabs = [100, 100, 100, 100, 110, 120, 110, 100].map(width => SlabDetails { name: "", width })
  site = Frozen.of(Plant { slabs, limits: Limits { widen: 10, narrow: 10, is_enforced: true } })
  var shift = new_shift(site, 1, Starts {})
  for _ in 0..start_count { shift.start() }
  for request in requests + [:before(7, 6)] { _ = shift.nodes[mill].submit(request) }
  shift.checker.check_drops(shift.nodes[mill]).map(id => id.number)
}

test "a distant drop can end a violation, by letting an overruled request come back" {
  expect dropped_after(0, [:together([0, 2, 7]), :before(0, 1), :before(1, 2)]) == [2]
  expect dropped_after(1, [:together([0, 7]), :together([0, 2])]) == [2]
}

test "left alone, the mill rolls a queue that has no violation ahead as it is" (seed: u64) {
  var rng = random.new(seed)
  for withdrawal_chance in List.filled(10, 0.0) + List.filled(5, 0.2) {
    var shift = new_shift(uneven_plant(edit rng, 8), 3, Unchecked {})
    mix = Mix { ..planning, step_count: rng.below(40), withdrawal_chance }
    shift.take_random_steps(edit rng, mix)
    shift.tell_the_mill()
    var promised: List<Slab>? = none
    loop {
      merged = shift.nodes[mill].current_plan()
      if promised is some(queue) { expect merged.queue == queue }
      if Model { known: shift.nodes[mill].known }.violations_ahead(merged).is_empty() {
        promised = merged.queue
      }

      if shift.nodes[mill].start_next() is none { break }
    }
  }
}
