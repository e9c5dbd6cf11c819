// What a verdict says about a queue. Only claims use these, and they share no code with the merge.
import ./facts { Reason, Request }
import ./plant { Slab }
import ./salvage { Outcome }

pub spec fn precedes(queue: [Slab], first: Slab, second: Slab) -> Bool {
  any j in 0..queue.size {
    queue[j] == second and any i in 0..j { queue[i] == first }
  }
}

pub spec fn are_neighbors(queue: [Slab], first: Slab, second: Slab) -> Bool {
  any at in 1..queue.size { queue[at - 1] == first and queue[at] == second }
}

// No other slab lies between two of the batch's.
pub spec fn is_unbroken(queue: [Slab], batch: [Slab]) -> Bool {
  every k in 0..queue.size {
    every j in 0..k {
      every i in 0..j {
        if batch.has(queue[i]) and batch.has(queue[k]) { batch.has(queue[j]) }
      }
    }
  }
}

// The same, for the part of the queue that follows `slab`.
pub spec fn is_unbroken_after(queue: [Slab], batch: [Slab], slab: Slab) -> Bool {
  every at in 0..queue.size {
    if queue[at] == slab { is_unbroken(queue[at + 1..], batch) }
  }
}

// A batch is granted if those of its slabs that are in the queue are together.
pub spec fn grants(queue: [Slab], request: Request) -> Bool {
  match request {
    :before(first, second) => precedes(queue, first, second)
    :together(batch) => is_unbroken(queue, batch)
    :cancel(slab) => not queue.has(slab)
    :withdraw(_) => true  // It asks nothing of the queue itself.
  }
}

// The queue does what the outcome promises: all that the request asks if it's listed under "Edits
// kept", and for a late batch, that the rest stay together after the slab that it names.
pub spec fn bears_out(queue: [Slab], request: Request, outcome: Outcome) -> Bool {
  match outcome {
    :kept | :salvaged(:canceled(_)) => grants(queue, request)
    :salvaged(:too_late(slab)) => is_unbroken_after(queue, request.slabs(), slab)
    else => true
  }
}

// The outcome's reason is true, and it only has none if the request lost no slab to a cancellation.
pub spec fn explains(
  queue: [Slab],
  started_count: Int,
  request: Request,
  outcome: Outcome,
) -> Bool {
  match outcome {
    :kept => request is :cancel(_) or every slab in request.slabs() { queue.has(slab) }
    :salvaged(reason) | :dropped(reason) => is_true(queue, started_count, request, reason)
  }
}

pub spec fn is_true(queue: [Slab], started_count: Int, request: Request, reason: Reason) -> Bool {
  match reason {
    :too_late(slab) => not grants(queue, request) and any at in 0..started_count {
      queue.get(at) == slab and is_spoiled_at(queue, started_count, request, at)
    }
    :canceled(slab) => request.slabs().has(slab) and not queue.has(slab)
    // These take other edits to show, and not just a queue.
    :overruled(_) | :too_steep(_) | :withdrawn(_) => false
  }
}

// The started slab at `at` is the one to blame: it was to be canceled or to wait for another, or
// it's in the batch, and the mill went on to one that isn't.
pub spec fn is_spoiled_at(queue: [Slab], started_count: Int, request: Request, at: Int) -> Bool {
  slab = queue.get(at) else return false
  match request {
    :before(_, late) | :cancel(late) => slab == late
    :together(batch) => batch.has(slab)
      and at + 1 < started_count
      and queue.get(at + 1) is some(next)
      and not batch.has(next)
    :withdraw(_) => false
  }
}
