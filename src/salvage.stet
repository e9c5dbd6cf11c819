// Works out what's left of one request, given what has been started and canceled.
import ./facts { Reason, Request }
import ./order { Rule }
import ./plant { Slab }

pub type Outcome =
  | kept
  | salvaged(Reason)  // Part of a batch is kept together.
  | dropped(Reason)

// Whether the request is carried out for all of its slabs that aren't canceled.
pub fn Outcome.is_granted(self) -> Bool { self is :kept | :salvaged(:canceled(_)) }

// `rule` is what the request still asks of the waiting slabs, and `outcome` is what becomes of the
// request if that's granted.
pub data Remainder { outcome: Outcome, rule: Rule? = none }

// `started` has each started slab's position in the queue. None of those is in `canceled`.
pub data Progress { started: Map<Slab, Int>, canceled: Set<Slab> }

pub fn Progress.is_waiting(self, slab: Slab) -> Bool {
  not @started.has(slab) and not @canceled.has(slab)
}

pub fn Progress.remainder(self, request: Request) -> Remainder {
  match request {
    :before(first, second) => @remainder_of_before(first, second)
    :together(batch) => @remainder_of_batch(batch)
    :cancel(slab) => Remainder {
      outcome: if @started.has(slab) { :dropped(:too_late(slab)) } else { :kept },
    }
  }
}

fn Progress.remainder_of_before(self, first: Slab, second: Slab) -> Remainder {
  for slab in [first, second] {
    if @canceled.has(slab) { return Remainder { outcome: :dropped(:canceled(slab)) } }
  }

  match (@started.get(first), @started.get(second)) {
    (none, none) => Remainder { outcome: :kept, rule: :before(first, second) }
    (some(_), none) => Remainder { outcome: :kept }
    (some(a), some(b)) if a < b => Remainder { outcome: :kept }
    (_, some(_)) => Remainder { outcome: :dropped(:too_late(second)) }
  }
}

// A batch goes on without its canceled slabs. If the mill has split it, the part after the last
// split is still worth keeping together.
fn Progress.remainder_of_batch(self, batch: [Slab]) -> Remainder {
  rolled = batch.filter(slab => @started.has(slab)).sorted_by(slab => @started[slab])
  waiting = batch.filter(slab => @is_waiting(slab))

  // Where its slabs would be if the waiting ones went next.
  positions =
    rolled.map(slab => @started[slab]) + List.filled_by(waiting.size, at => @started.size + at)
  var split_at = 0
  for at in 1..positions.size {
    if positions[at] != positions[at - 1] + 1 { split_at = at }
  }

  shortfall: Reason? = if split_at > 0 {
    :too_late(rolled[0])
  } else {
    batch.first_where(slab => @canceled.has(slab)).map(slab => Reason.canceled(slab))
  }

  if shortfall is some(reason) and positions.size - split_at < 2 {
    return Remainder { outcome: :dropped(reason) }
  }

  outcome: Outcome = if shortfall is some(reason) { :salvaged(reason) } else { :kept }
  if waiting.is_empty() { return Remainder { outcome } }
  is_under_way = split_at < rolled.size
  Remainder { outcome, rule: if is_under_way { :next(waiting) } else { :together(waiting) } }
}
