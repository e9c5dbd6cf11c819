// Works out how far the mill has got: which slabs are started, canceled or still waiting.
import ./facts { Edit }
import ./history { History }
import ./plant { Slab }

// `started` has each started slab's position in the queue. None of those is in `canceled`.
pub data Progress { started: Map<Slab, Int>, canceled: Set<Slab> }

pub fn progress_of(known: History) -> Progress {
  claim every slab: Slab { result.started.has(slab) == known.has_started(slab) }
  claim every slab: Slab {
    result.canceled.has(slab) == (has_cancel_request(known, slab) and not known.has_started(slab))
  }

  claim result.started.size == known.starts.size
  claim every at, start in known.starts { result.started.get(start.slab) == at }

  var started = Map<Slab, Int>()
  started.reserve(known.starts.size)
  for at, start in known.starts {
    invariant started.size == at
    invariant every i in 0..at { started.get(known.starts[i].slab) == i }
    invariant every slab: Slab {
      started.has(slab) == any i in 0..at { known.starts[i].slab == slab }
    }

    started[start.slab] = at
  }

  withdrawals = known.withdrawals()
  var canceled = Set<Slab>()
  for author, made in known.edits {
    for at, change in made {
      invariant every slab: Slab {
        canceled.has(slab)
          == (not started.has(slab)
            and (cancels(known, made[..at], slab)
              or any earlier in known.edits[..author] { cancels(known, earlier, slab) }))
      }

      if change.request is :cancel(slab)
          and not started.has(slab)
          and not withdrawals.has(change.id) {
        canceled.add(slab)
      }
    }
  }

  Progress { started, canceled }
}

pub fn Progress.is_waiting(self, slab: Slab) -> Bool {
  not @started.has(slab) and not @canceled.has(slab)
}

pub fn Progress.waiting(self, slab_count: Size) -> List<Slab> {
  claim every slab: Slab {
    result.count_of(slab) == if slab < slab_count and @is_waiting(slab) { 1 } else { 0 }
  }

  claim every j in 0..result.size {
    every i in 0..j { result[i] < result[j] }
  }

  var waiting = List<Slab>()
  for next in 0..slab_count {
    if @is_waiting(next) { waiting.push(next) }
  }

  waiting
}

// Any one cancellation that isn't withdrawn keeps the slab out.
spec fn cancels(known: History, edits: [Edit], slab: Slab) -> Bool {
  any change in edits {
    change.request == :cancel(slab) and not known.is_withdrawn(change.id)
  }
}

pub spec fn has_cancel_request(known: History, slab: Slab) -> Bool {
  any made in known.edits { cancels(known, made, slab) }
}

// The queue has the started slabs at their positions, and then only waiting ones.
pub spec fn Progress.fits(self, queue: [Slab]) -> Bool {
  @started.size <= queue.size
    and every at in 0..@started.size { @started.get(queue[at]) == at }
    and every slab, at in @started { 0 <= at < @started.size and queue[at] == slab }
    and every at in @started.size..queue.size { not @started.has(queue[at]) }
    and every slab in queue { not @canceled.has(slab) }
}

// The queue has each of these slabs that isn't canceled.
pub spec fn Progress.has_the_rest(self, queue: [Slab], slabs: [Slab]) -> Bool {
  every slab in slabs { queue.has(slab) or @canceled.has(slab) }
}
