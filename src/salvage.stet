// Works out what's left of one request, given what has been started and canceled.
part proofs/salvage

import ./facts { Reason, Request }
import ./meaning { bears_out, explains, is_spoiled_at, is_unbroken, is_unbroken_after }
import ./order { Rule }
import ./plant { Slab }

pub type Outcome =
  | kept
  | salvaged(Reason)  // Part of a batch is kept together.
  | dropped(Reason)

// Whether the request is carried out for all of its slabs that aren't canceled.
pub fn Outcome.is_granted(self) -> Bool { self is :kept | :salvaged(:canceled(_)) }

// `rule` is what the request still asks of the waiting slabs, and `outcome` is what becomes of the
// request if that's granted.
pub data Remainder { outcome: Outcome, rule: Rule? = none }
  where rule is none or outcome is not :dropped(_)

// The request is granted however the waiting slabs are ordered.
pub fn Remainder.has_come_true(self) -> Bool { @outcome.is_granted() and @rule is none }

// `started` has each started slab's position in the queue. None of those is in `canceled`.
pub data Progress { started: Map<Slab, Int>, canceled: Set<Slab> }

pub fn Progress.is_waiting(self, slab: Slab) -> Bool {
  not @started.has(slab) and not @canceled.has(slab)
}

// The queue has the started slabs in their places, and then only waiting ones.
pub spec fn Progress.fits(self, queue: [Slab]) -> Bool {
  @started.size <= queue.size
    and every at in 0..@started.size { @started.get(queue[at]) == at }
    and every slab, at in @started { 0 <= at < @started.size and queue[at] == slab }
    and every at in @started.size..queue.size { not @started.has(queue[at]) }
    and every slab in queue { not @canceled.has(slab) }
}

// The queue has each of these slabs that isn't canceled.
pub spec fn Progress.has_the_rest(self, queue: [Slab], slabs: [Slab]) -> Bool {
  every slab in slabs { queue.has(slab) or @canceled.has(slab) }
}

// Nothing was lost in cutting the request down: any queue that obeys what's left bears out the
// outcome.
pub spec fn Progress.is_enough(self, left: Remainder, request: Request) -> Bool {
  every queue: List<Slab> {
    if @fits(queue)
        and @has_the_rest(queue, request.slabs())
        and left.is_met_by(queue[@started.size..]) {
      bears_out(queue, request, left.outcome)
    }
  }
}

// The outcome's reason holds however the waiting slabs are ordered.
pub spec fn Progress.accounts_for(self, outcome: Outcome, request: Request) -> Bool {
  every queue: List<Slab> {
    if @fits(queue)
        and @has_the_rest(queue, request.slabs())
        and request.slabs().all_distinct(slab => slab) {
      explains(queue, @started.size, request, outcome)
    }
  }
}

pub spec fn Remainder.is_met_by(self, waiting: [Slab]) -> Bool {
  if @rule is some(rule) { rule.is_obeyed_by(waiting) }
}

pub fn Progress.remainder(self, request: Request) -> Remainder {
  proved require if request is :cancel(slab) { not @is_waiting(slab) }
  claim @is_enough(result, request)
  claim @accounts_for(result.outcome, request)
  claim if request is :cancel(_) { result.rule is none }
  claim if request is :withdraw(_) { result == Remainder { outcome: :kept } }
  claim result.outcome is not :dropped(:withdrawn(_))

  match request {
    :before(first, second) => @remainder_of_before(first, second)
    :together(batch) => @remainder_of_batch(batch)
    :cancel(slab) => Remainder {
      outcome: if @started.has(slab) { :dropped(:too_late(slab)) } else { :kept },
    }
    :withdraw(_) => Remainder { outcome: :kept }
  }
}

fn Progress.remainder_of_before(self, first: Slab, second: Slab) -> Remainder {
  claim @is_enough(result, :before(first, second))
  claim @accounts_for(result.outcome, :before(first, second))

  for slab in [first, second] {
    if @canceled.has(slab) { return Remainder { outcome: :dropped(:canceled(slab)) } }
  }

  match (@started.get(first), @started.get(second)) {
    (none, none) => Remainder { outcome: :kept, rule: :before(first, second) }
    (some(_), none) => Remainder { outcome: :kept }
    (some(a), some(b)) if a < b => Remainder { outcome: :kept }
    (_, some(_)) => Remainder { outcome: :dropped(:too_late(second)) }
  }
}

// A batch goes on without its canceled slabs. If the mill has split it, the part after the last
// split is still worth keeping together.
fn Progress.remainder_of_batch(self, batch: List<Slab>) -> Remainder {
  claim @is_enough(result, :together(batch))
  claim @accounts_for(result.outcome, :together(batch))
  claim result.outcome is not :dropped(:withdrawn(_))

  rolled = batch.filter(slab => @started.has(slab)).sorted_by(slab => @started[slab])
  waiting = batch.filter(slab => @is_waiting(slab))

  // Where its slabs would be if the waiting ones went next.
  positions =
    rolled.map(slab => @started[slab]) + List.filled_by(waiting.size, at => @started.size + at)
  split_at = last_split(positions)
  prove @divides(batch, rolled, waiting) and @lays_out(rolled, waiting, positions)
  proof if split_at == 0 {
    unsplit_batch(self, batch, rolled, waiting, positions)
  } else {
    split_batch(self, batch, rolled, waiting, positions, split_at)
    rest_of_split_batch(self, batch, rolled, waiting, positions, split_at)
  }

  shortfall: Reason? = if split_at > 0 {
    :too_late(rolled[split_at - 1])
  } else {
    batch.first_where(slab => @canceled.has(slab)).map(slab => Reason.canceled(slab))
  }

  if shortfall is some(reason) and positions.size - split_at < 2 {
    return Remainder { outcome: :dropped(reason) }
  }

  outcome: Outcome = if shortfall is some(reason) { :salvaged(reason) } else { :kept }
  if waiting.is_empty() { return Remainder { outcome } }
  is_under_way = split_at < rolled.size
  Remainder { outcome, rule: if is_under_way { :next(waiting) } else { :together(waiting) } }
}

// Where the last run of consecutive positions begins.
fn last_split(positions: [Int]) -> Int {
  claim result == 0
    or (0 < result < positions.size and positions[result] != positions[result - 1] + 1)
  claim every at in result..positions.size { positions[at] == positions[result] + at - result }

  var split_at = 0
  for at in 1..positions.size {
    if positions[at] != positions[at - 1] + 1 { split_at = at }
  }

  split_at
}
