// Planners edit in ignorance of each other, and the mill rolls on what it has heard so far. After
// each step, the node's verdicts are compared with trying every order of its waiting slabs.
import random
import ./facts { EditId, Reason, Request, mill }
import ./models {
  after_last_split, every_order, grants, level_plant, with_neighbors_put_back, withdrawal_of,
}
import ./node { Node }
import ./plant { Slab }
import ./salvage { Outcome }
import ./shifts { Checker, Mix, Shift, check_random_shift, new_shift }

type EveryOrder {
  depths: Map<EditId, Int> = Map(),  // The longest chain of edits behind each edit.
  rolled_past: Map<EditId, Passing> = Map(),
}

// The start that put a request out of reach, and what the mill said of the request at the time.
data Passing { position: Int, outcome: Outcome }

EveryOrder is Checker {
  fn note_edit(edit self, author: Node, id: EditId) {
    heard = author.known.edits.flatten().filter(made => made.id != id)
    @depths[id] = (heard.map(made => @depths[made.id]).max() else 0) + 1
  }

  fn note_start(edit self, was: Node, now: Node) { @note_rolled_past(was, View(now)) }
  fn check(self, viewer: Node) { @check_verdicts(viewer) }
}

fn level_shift(slab_count: Size, node_count: Size) -> Shift<EveryOrder> {
  new_shift(level_plant(slab_count), node_count, EveryOrder {})
}

fn EveryOrder.note_rolled_past(edit self, roller: Node, now: View) {
  was = View(roller)
  expect now.queue == was.queue
  for verdict in roller.current_plan().verdicts() {
    if withdrawal_of(roller.known.edits.flatten(), verdict.change.id) is not none { continue }
    goal = was.best_case(verdict.change.request).goal else continue
    if not now.allows([goal]) and not @rolled_past.has(verdict.change.id) {
      expect verdict.outcome is :dropped(_)
      @rolled_past[verdict.change.id] = Passing {
        position: was.started.size,
        outcome: verdict.outcome,
      }
    }
  }
}

fn outcome_on(viewer: Node, change: EditId) -> Outcome? {
  verdicts = viewer.current_plan().verdicts()
  verdicts.first_where(verdict => verdict.change.id == change)?.outcome
}

fn EveryOrder.check_verdicts(self, viewer: Node) {
  view = View(viewer)
  verdicts = viewer.current_plan().verdicts()
  expect verdicts.map(verdict => verdict.change)
    == viewer.known.edits.flatten().sorted_by(made => (@depths[made.id], -made.id.author))

  var possible = copy view.orders, winners = Map<EditId, Request>()
  for verdict in reverse verdicts {
    if withdrawal_of(viewer.known.edits.flatten(), verdict.change.id) is some(by) {
      expect verdict.outcome == :dropped(:withdrawn(by))
      continue
    }

    best = view.best_case(verdict.change.request)
    can_be_granted = best.outcome is :kept | :salvaged(:canceled(_))
    if not can_be_granted
        and @rolled_past.get(verdict.change.id) is some(passing)
        and passing.position < view.started.size {
      expect verdict.outcome == passing.outcome
      continue
    }

    goal = best.goal else {
      expect verdict.outcome == best.outcome
      continue
    }

    granting = possible.filter(queue => grants(queue, goal))
    if not granting.is_empty() {
      expect verdict.outcome == best.outcome
      possible = granting
      winners[verdict.change.id] = goal
    } else if best.outcome is :salvaged(:too_late(slab)) {
      expect verdict.outcome == :dropped(:too_late(slab))
    } else {
      :dropped(:overruled(rivals)) = verdict.outcome else panic("a loser isn't overruled")
      expect rivals.all(rival => winners.has(rival))
      view.expect_fair_blame(goal, rivals.map(rival => winners[rival]))
    }
  }

  expect possible.has(view.queue)

  // Only a winner takes the waiting slabs out of their original order.
  original = view.started + view.queue[view.started.size..].sorted()
  if possible.has(original) { expect view.queue == original }
  for tidier in with_neighbors_put_back(view.queue, view.started.size) {
    expect not possible.has(tidier)
  }
}

// The rivals rule the loser out, and each of them is needed for that.
fn View.expect_fair_blame(self, loser: Request, rivals: [Request]) {
  expect not @allows(rivals + [loser])
  for spared in 0..rivals.size {
    expect @allows(rivals[..spared] + rivals[spared + 1..] + [loser])
  }
}

// One node's queue, and every queue that it could have chosen.
type View { queue: List<Slab>, started: List<Slab>, orders: List<List<Slab>> }

fn View.new(viewer: Node) -> View {
  queue = viewer.current_plan().queue
  started = viewer.known.started()
  View { queue, started, orders: every_order(queue[started.size..]).map(rest => started + rest) }
}

fn View.allows(self, requests: [Request]) -> Bool {
  @orders.any(queue => requests.all(request => grants(queue, request)))
}

// What would become of a request that had no rivals, and what the queue would have to do for that.
data BestCase { outcome: Outcome, goal: Request? = none }

fn View.best_case(self, request: Request) -> BestCase {
  match request {
    :cancel(slab) => BestCase {
      outcome: if @started.has(slab) { :dropped(:too_late(slab)) } else { :kept },
    }
    :withdraw(_) => BestCase { outcome: :kept }
    :before(first, second) => if @first_canceled([first, second]) is some(slab) {
      BestCase { outcome: :dropped(:canceled(slab)) }
    } else if @allows([request]) {
      BestCase { outcome: :kept, goal: request }
    } else {
      BestCase { outcome: :dropped(:too_late(second)) }
    }
    :together(batch) => if not @allows([request]) {
      rest = after_last_split(batch, @started, @queue)
      cut_off = @started.filter(slab => batch.has(slab) and not rest.has(slab))
      part_of_batch(rest, :too_late(cut_off.last() else panic("only a start splits a batch")))
    } else if @first_canceled(batch) is some(gone) {
      part_of_batch(batch.filter(slab => @queue.has(slab)), :canceled(gone))
    } else {
      BestCase { outcome: :kept, goal: request }
    }
  }
}

fn View.first_canceled(self, slabs: [Slab]) -> Slab? {
  slabs.first_where(slab => not @queue.has(slab))
}

fn part_of_batch(rest: List<Slab>, reason: Reason) -> BestCase {
  if rest.size < 2 { return BestCase { outcome: :dropped(reason) } }
  BestCase { outcome: :salvaged(reason), goal: :together(rest) }
}

const planning = Mix { step_count: 40, requests: 4, pulls: 2, short_pulls_by_mill: 3 }

test "every node's verdicts agree with trying every order, whatever it has heard" (seed: u64) {
  var rng = random.new(seed)
  check_random_shift(edit rng, level_shift(5, 4), planning)
}

test "they still agree when edits are withdrawn" (seed: u64) {
  var rng = random.new(seed)
  check_random_shift(edit rng, level_shift(5, 4), Mix { ..planning, withdrawal_chance: 0.2 })
}

test "they agree with six slabs too, on a mill that hears each edit at once" (seed: u64) {
  var rng = random.new(seed)
  mix = Mix { step_count: rng.below(12), requests: 3 }
  check_random_shift(edit rng, level_shift(6, 1), mix)
}

test "a request that the mill rolled past keeps its reason when its rival loses" {
  var shift = level_shift(3, 3)
  loser = shift.submit(1, :before(2, 0))
  first = shift.submit(1, :before(0, 1))
  second = shift.submit(1, :before(1, 2))
  shift.pull(mill, 1)
  shift.pull(2, 1)
  unheard = shift.submit(2, :before(2, 1))
  shift.start()
  shift.pull(2, mill)
  expect outcome_on(shift.nodes[2], second) == :dropped(:overruled([unheard]))
  expect outcome_on(shift.nodes[2], loser) == :dropped(:overruled([second, first]))
}

test "a batch that the mill rolled past is kept if the slab that it left behind is canceled" {
  var shift = level_shift(4, 3)
  batch = shift.submit(1, :together([0, 1, 3]))
  _ = shift.submit(1, :before(1, 2))
  _ = shift.submit(1, :before(2, 3))
  _ = shift.submit(2, :cancel(3))
  shift.pull(mill, 1)
  for _ in 0..3 { shift.start() }
  expect outcome_on(shift.nodes[mill], batch) is some(:dropped(:overruled(_)))
  shift.pull(mill, 2)
  expect outcome_on(shift.nodes[mill], batch) == :salvaged(:canceled(3))
}
