import random { Rng }
import ./facts { EditId, Request }
import ./models { first_slabs, level_plant, random_request }
import ./starts

fn ask(edit known: History, request: Request) -> EditId {
  change = known.next_edit(1, request)
  expect known.learn(:edited(change))
  change.id
}

fn start_next(edit known: History) {
  if starts.next_start(known) is some(start) { expect known.learn(:started(start)) }
}

fn outcomes(known: History) -> List<Outcome> {
  merge(known).verdicts().map(verdict => verdict.outcome)
}

test "edits are merged behind the started work" {
  var known = History(level_plant(5), 2)
  start_next(edit known)
  _ = ask(edit known, :before(4, 0))
  _ = ask(edit known, :cancel(0))
  _ = ask(edit known, :before(4, 1))
  _ = ask(edit known, :cancel(2))
  expect merge(known).queue == [0, 4, 1, 3]
  expect outcomes(known) == [:dropped(:too_late(0)), :dropped(:too_late(0)), :kept, :kept]
}

test "an overruled request isn't called late once the mill rolls past it" {
  var known = History(level_plant(3), 2)
  _ = ask(edit known, :before(0, 1))
  newer = ask(edit known, :before(1, 0))
  for _ in 0..4 {
    expect merge(known).queue == [1, 0, 2]
    expect outcomes(known) == [:dropped(:overruled([newer])), :kept]
    start_next(edit known)
  }
}

test "an overruled request comes back if its rival is dropped in time" {
  var known = History(level_plant(3), 2)
  _ = ask(edit known, :together([0, 2]))
  _ = ask(edit known, :before(0, 1))
  _ = ask(edit known, :before(1, 2))
  expect outcomes(known)[0] is :dropped(:overruled(_))
  _ = ask(edit known, :cancel(1))
  expect outcomes(known)[0] == :kept
}

test "a withdrawal brings back a canceled slab, and the requests that named it" {
  var known = History(level_plant(3), 2)
  _ = ask(edit known, :before(2, 1))
  _ = ask(edit known, :cancel(2))
  expect merge(known).queue == [0, 1]
  by = ask(edit known, :withdraw(2))
  expect merge(known).queue == [0, 2, 1]
  expect outcomes(known) == [:kept, :dropped(:withdrawn(by)), :kept]
}

test "a slab that was canceled twice stays out until both are withdrawn" {
  var known = History(level_plant(3), 2)
  for _ in 0..2 { _ = ask(edit known, :cancel(1)) }
  _ = ask(edit known, :withdraw(2))
  expect merge(known).queue == [0, 2]
  _ = ask(edit known, :withdraw(1))
  expect merge(known).queue == [0, 1, 2]
}

test "a withdrawal moves no started slab, and what the mill rolled past keeps its reason" {
  var known = History(level_plant(3), 2)
  _ = ask(edit known, :before(0, 2))
  rival = ask(edit known, :before(2, 0))
  start_next(edit known)
  by = ask(edit known, :withdraw(2))
  expect merge(known).queue == [2, 0, 1]
  expect outcomes(known) == [:dropped(:overruled([rival])), :dropped(:withdrawn(by)), :kept]

  // That's unless it's withdrawn too.
  second = ask(edit known, :withdraw(1))
  expect outcomes(known)[0] == :dropped(:withdrawn(second))
}

test "a slab whose place has been rolled past returns as the next, and its requests are late" {
  var known = History(level_plant(4), 2)
  _ = ask(edit known, :before(0, 1))
  _ = ask(edit known, :cancel(0))
  for _ in 0..2 { start_next(edit known) }
  by = ask(edit known, :withdraw(2))
  expect merge(known).queue == [1, 2, 0, 3]
  expect outcomes(known) == [:dropped(:too_late(1)), :dropped(:withdrawn(by)), :kept]
}

test "an empty queue has nothing to start" {
  expect starts.next_start(History(level_plant(0), 1)) is none
}

fn random_history(edit rng: Rng, slab_count: Size) -> History {
  var known = History(level_plant(slab_count), 2)
  for _ in 0..rng.below(2 * slab_count) {
    if rng.chance(0.25) {
      start_next(edit known)
    } else {
      _ = ask(edit known, random_request(edit rng, first_slabs(slab_count)))
    }
  }

  known
}

test "rolling never reshuffles the queue, or makes a known request late" (seed: u64) {
  var rng = random.new(seed)
  var known = random_history(edit rng, 10)
  queue = merge(known).queue
  was = outcomes(known)
  for _ in queue {
    start_next(edit known)
    expect merge(known).queue == queue
    for at, outcome in outcomes(known) {
      // Fewer rivals may be needed to explain a loss, once some slabs have started.
      if was[at] is :dropped(:overruled(_)) {
        expect outcome is :dropped(:overruled(_))
      } else {
        expect outcome == was[at]
      }
    }
  }
}
