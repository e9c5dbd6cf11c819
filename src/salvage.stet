// Works out what's left of one request, given what has been started and canceled.
part proofs/salvage

import ./facts { Reason, Request }
import ./meaning { bears_out, explains, is_spoiled_at, is_unbroken, is_unbroken_after }
import ./order { Rule }
import ./plant { Slab }
import ./progress { Progress }

pub type Outcome =
  | kept
  | salvaged(Reason)  // Part of a batch is kept together.
  | dropped(Reason)

// Whether the request is carried out for all of its slabs that aren't canceled.
pub fn Outcome.is_granted(self) -> Bool { self is :kept | :salvaged(:canceled(_)) }

// `rule` is what the request still asks of the waiting slabs, and `outcome` is what becomes of the
// request if that's granted.
pub data Remainder { outcome: Outcome, rule: Rule? = none }
  where rule is none or outcome is not :dropped(_)

// The request is granted however the waiting slabs are ordered.
pub fn Remainder.has_come_true(self) -> Bool { @outcome.is_granted() and @rule is none }

// Nothing was lost in cutting the request down: any queue that obeys what's left bears out the
// outcome.
pub spec fn is_enough(progress: Progress, left: Remainder, request: Request) -> Bool {
  every queue: List<Slab> {
    if progress.fits(queue)
        and progress.has_the_rest(queue, request.slabs())
        and left.is_met_by(queue[progress.started.size..]) {
      bears_out(queue, request, left.outcome)
    }
  }
}

// The outcome's reason holds however the waiting slabs are ordered.
pub spec fn accounts_for(progress: Progress, outcome: Outcome, request: Request) -> Bool {
  every queue: List<Slab> {
    if progress.fits(queue)
        and progress.has_the_rest(queue, request.slabs())
        and request.slabs().all_distinct(slab => slab) {
      explains(queue, progress.started.size, request, outcome)
    }
  }
}

pub spec fn Remainder.is_met_by(self, waiting: [Slab]) -> Bool {
  if @rule is some(rule) { rule.is_obeyed_by(waiting) }
}

pub fn remainder(progress: Progress, request: Request) -> Remainder {
  proved require if request is :cancel(slab) { not progress.is_waiting(slab) }
  claim is_enough(progress, result, request)
  claim accounts_for(progress, result.outcome, request)
  claim if request is :cancel(_) { result.rule is none }
  claim if request is :withdraw(_) { result == Remainder { outcome: :kept } }
  claim result.outcome is not :dropped(:withdrawn(_))

  match request {
    :before(first, second) => remainder_of_before(progress, first, second)
    :together(batch) => remainder_of_batch(progress, batch)
    :cancel(slab) => Remainder {
      outcome: if progress.started.has(slab) { :dropped(:too_late(slab)) } else { :kept },
    }
    :withdraw(_) => Remainder { outcome: :kept }
  }
}

fn remainder_of_before(progress: Progress, first: Slab, second: Slab) -> Remainder {
  claim is_enough(progress, result, :before(first, second))
  claim accounts_for(progress, result.outcome, :before(first, second))

  for slab in [first, second] {
    if progress.canceled.has(slab) { return Remainder { outcome: :dropped(:canceled(slab)) } }
  }

  match (progress.started.get(first), progress.started.get(second)) {
    (none, none) => Remainder { outcome: :kept, rule: :before(first, second) }
    (some(_), none) => Remainder { outcome: :kept }
    (some(a), some(b)) if a < b => Remainder { outcome: :kept }
    (_, some(_)) => Remainder { outcome: :dropped(:too_late(second)) }
  }
}

// A batch goes on without its canceled slabs. If the mill has split it, the part after the last
// split is still worth keeping together.
fn remainder_of_batch(progress: Progress, batch: List<Slab>) -> Remainder {
  claim is_enough(progress, result, :together(batch))
  claim accounts_for(progress, result.outcome, :together(batch))
  claim result.outcome is not :dropped(:withdrawn(_))

  rolled =
    batch.filter(slab => progress.started.has(slab)).sorted_by(slab => progress.started[slab])
  waiting = batch.filter(slab => progress.is_waiting(slab))

  // Where its slabs would be if the waiting ones went next.
  positions = rolled.map(slab => progress.started[slab])
    + List.filled_by(waiting.size, at => progress.started.size + at)
  split_at = last_split(positions)
  prove divides(progress, batch, rolled, waiting) and lays_out(progress, rolled, waiting, positions)
  proof if split_at == 0 {
    unsplit_batch(progress, batch, rolled, waiting, positions)
  } else {
    split_batch(progress, batch, rolled, waiting, positions, split_at)
    rest_of_split_batch(progress, batch, rolled, waiting, positions, split_at)
  }

  shortfall: Reason? = if split_at > 0 {
    :too_late(rolled[split_at - 1])
  } else {
    batch.first_where(slab => progress.canceled.has(slab)).map(slab => Reason.canceled(slab))
  }

  if shortfall is some(reason) and positions.size - split_at < 2 {
    return Remainder { outcome: :dropped(reason) }
  }

  outcome: Outcome = if shortfall is some(reason) { :salvaged(reason) } else { :kept }
  if waiting.is_empty() { return Remainder { outcome } }
  is_under_way = split_at < rolled.size
  Remainder { outcome, rule: if is_under_way { :next(waiting) } else { :together(waiting) } }
}

// Where the last run of consecutive positions begins.
fn last_split(positions: [Int]) -> Int {
  claim result == 0
    or (0 < result < positions.size and positions[result] != positions[result - 1] + 1)
  claim every at in result..positions.size { positions[at] == positions[result] + at - result }

  var split_at = 0
  for at in 1..positions.size {
    if positions[at] != positions[at - 1] + 1 { split_at = at }
  }

  split_at
}
