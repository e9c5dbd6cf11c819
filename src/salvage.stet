// Works out what's left of one request, given what has been started and canceled.
import ./facts { Reason, Request }
import ./meaning { explains, bears_out, is_unbroken }
import ./order { Rule }
import ./plant { Slab }

pub type Outcome =
  | kept
  | salvaged(Reason)  // Part of a batch is kept together.
  | dropped(Reason)

// Whether the request is carried out for all of its slabs that aren't canceled.
pub fn Outcome.is_granted(self) -> Bool { self is :kept | :salvaged(:canceled(_)) }

// `rule` is what the request still asks of the waiting slabs, and `outcome` is what becomes of the
// request if that's granted.
pub data Remainder { outcome: Outcome, rule: Rule? = none }
  where rule is none or outcome is not :dropped(_)

// `started` has each started slab's position in the queue. None of those is in `canceled`.
pub data Progress { started: Map<Slab, Int>, canceled: Set<Slab> }

pub fn Progress.is_waiting(self, slab: Slab) -> Bool {
  not @started.has(slab) and not @canceled.has(slab)
}

// The queue has the started slabs in their places, and then only waiting ones.
pub spec fn Progress.fits(self, queue: [Slab]) -> Bool {
  @started.size <= queue.size
    and every at in 0..@started.size { @started.get(queue[at]) == at }
    and every slab, at in @started { 0 <= at < @started.size and queue[at] == slab }
    and every at in @started.size..queue.size { not @started.has(queue[at]) }
    and every slab in queue { not @canceled.has(slab) }
}

// The queue has each of these slabs that isn't canceled.
pub spec fn Progress.has_the_rest(self, queue: [Slab], slabs: [Slab]) -> Bool {
  every slab in slabs { queue.has(slab) or @canceled.has(slab) }
}

// Nothing was lost in cutting the request down: any queue that obeys what's left bears out the
// outcome.
pub spec fn Progress.is_enough(self, left: Remainder, request: Request) -> Bool {
  every queue: List<Slab> {
    if @fits(queue)
        and @has_the_rest(queue, request.slabs())
        and left.is_met_by(queue[@started.size..]) {
      bears_out(queue, request, left.outcome)
    }
  }
}

// The outcome's reason holds however the waiting slabs are ordered.
pub spec fn Progress.accounts_for(self, outcome: Outcome, request: Request) -> Bool {
  every queue: List<Slab> {
    if @fits(queue)
        and @has_the_rest(queue, request.slabs())
        and request.slabs().all_distinct(slab => slab) {
      explains(queue, @started.size, request, outcome)
    }
  }
}

pub spec fn Remainder.is_met_by(self, waiting: [Slab]) -> Bool {
  if @rule is some(rule) { rule.is_obeyed_by(waiting) }
}

pub fn Progress.remainder(self, request: Request) -> Remainder {
  proved require if request is :cancel(slab) { not @is_waiting(slab) }
  claim @is_enough(result, request)
  claim @accounts_for(result.outcome, request)

  match request {
    :before(first, second) => @remainder_of_before(first, second)
    :together(batch) => @remainder_of_batch(batch)
    :cancel(slab) => Remainder {
      outcome: if @started.has(slab) { :dropped(:too_late(slab)) } else { :kept },
    }
  }
}

fn Progress.remainder_of_before(self, first: Slab, second: Slab) -> Remainder {
  claim @is_enough(result, :before(first, second))
  claim @accounts_for(result.outcome, :before(first, second))

  for slab in [first, second] {
    if @canceled.has(slab) { return Remainder { outcome: :dropped(:canceled(slab)) } }
  }

  match (@started.get(first), @started.get(second)) {
    (none, none) => Remainder { outcome: :kept, rule: :before(first, second) }
    (some(_), none) => Remainder { outcome: :kept }
    (some(a), some(b)) if a < b => Remainder { outcome: :kept }
    (_, some(_)) => Remainder { outcome: :dropped(:too_late(second)) }
  }
}

// A batch goes on without its canceled slabs. If the mill has split it, the part after the last
// split is still worth keeping together.
fn Progress.remainder_of_batch(self, batch: List<Slab>) -> Remainder {
  claim @is_enough(result, :together(batch))
  claim @accounts_for(result.outcome, :together(batch))

  rolled = batch.filter(slab => @started.has(slab)).sorted_by(slab => @started[slab])
  waiting = batch.filter(slab => @is_waiting(slab))

  // Where its slabs would be if the waiting ones went next.
  positions =
    rolled.map(slab => @started[slab]) + List.filled_by(waiting.size, at => @started.size + at)
  split_at = last_split(positions)
  prove every queue: List<Slab> {
    if split_at == 0 and @fits(queue) {
      every at in 0..@started.size {
        batch.has(queue[at])
          == (rolled.size > 0 and positions[0] <= at < positions[0] + rolled.size)
      }
    }
  } by {
    prove every i, slab in rolled { batch.has(slab) and @started.get(slab) == positions[0] + i }
    prove every slab in batch {
      if @started.has(slab) { rolled.has(slab) }
    }

    if rolled.size > 0 { rolled_in_a_run(self, queue, batch, rolled, positions[0]) }
  }

  prove every queue: List<Slab> {
    if @fits(queue) {
      every slab in queue[@started.size..] { batch.has(slab) == waiting.has(slab) }
    }
  }

  prove if split_at == 0 and waiting.size > 0 {
    positions[rolled.size] == @started.size and positions[0] + rolled.size == @started.size
  }

  prove every queue: List<Slab> {
    if split_at > 0
        and @fits(queue)
        and @has_the_rest(queue, batch)
        and batch.all_distinct(slab => slab) {
      not is_unbroken(queue, batch)
    }
  } by {
    prove split_at <= rolled.size
    prove every slab in rolled { batch.has(slab) and @started.has(slab) }
    prove every slab in batch {
      if @started.has(slab) { rolled.has(slab) }
    }

    prove every i, slab in rolled {
      @started.get(slab) == positions[i] and queue[positions[i]] == slab
    }

    prove rolled.all_distinct(slab => slab)
    prove every j in 0..rolled.size {
      every i in 0..j { positions[i] < positions[j] }
    }

    spec last = positions[split_at - 1]
    prove last + 1 < positions[split_at] <= @started.size
    prove not rolled.has(queue[last + 1])
    spec later = if split_at < rolled.size { rolled[split_at] } else { waiting[0] }
    prove batch.has(later) and queue.has(later)
    a_gap_breaks_it(queue, batch, last, later)
  }

  shortfall: Reason? = if split_at > 0 {
    :too_late(rolled[0])
  } else {
    batch.first_where(slab => @canceled.has(slab)).map(slab => Reason.canceled(slab))
  }

  if shortfall is some(reason) and positions.size - split_at < 2 {
    return Remainder { outcome: :dropped(reason) }
  }

  outcome: Outcome = if shortfall is some(reason) { :salvaged(reason) } else { :kept }
  if waiting.is_empty() { return Remainder { outcome } }
  is_under_way = split_at < rolled.size
  Remainder { outcome, rule: if is_under_way { :next(waiting) } else { :together(waiting) } }
}

// Where the last run of consecutive positions begins.
fn last_split(positions: [Int]) -> Int {
  claim result == 0
    or (0 < result < positions.size and positions[result] != positions[result - 1] + 1)
  claim every at in result..positions.size { positions[at] == positions[result] + at - result }

  var split_at = 0
  for at in 1..positions.size {
    if positions[at] != positions[at - 1] + 1 { split_at = at }
  }

  split_at
}

proof fn rolled_in_a_run(
  progress: Progress,
  queue: [Slab],
  batch: [Slab],
  rolled: [Slab],
  from: Int,
) {
  require progress.fits(queue)
  require every i, slab in rolled { batch.has(slab) and progress.started.get(slab) == from + i }
  require every slab in batch {
    if progress.started.has(slab) { rolled.has(slab) }
  }

  claim every at in 0..progress.started.size {
    batch.has(queue[at]) == (from <= at < from + rolled.size)
  }

  prove every at in from..from + rolled.size { queue.get(at) == rolled[at - from] }
}

proof fn a_gap_breaks_it(queue: [Slab], batch: [Slab], last: Int, later: Slab) {
  require 0 <= last and last + 1 < queue.size
  require batch.has(queue[last]), not batch.has(queue[last + 1])
  require batch.has(later), queue.has(later), every at in 0..=last { queue[at] != later }
  claim not is_unbroken(queue, batch)
}
