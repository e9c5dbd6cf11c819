// What a verdict says about a queue. Only claims use these, and they share no code with the merge.
import ./facts { Reason, Request }
import ./plant { Slab }
import ./salvage { Outcome }

pub spec fn precedes(queue: [Slab], first: Slab, second: Slab) -> Bool {
  any j in 0..queue.size {
    queue[j] == second and any i in 0..j { queue[i] == first }
  }
}

// No other slab lies between two of the batch's.
pub spec fn is_unbroken(queue: [Slab], batch: [Slab]) -> Bool {
  every k in 0..queue.size {
    every j in 0..k {
      every i in 0..j {
        if batch.has(queue[i]) and batch.has(queue[k]) { batch.has(queue[j]) }
      }
    }
  }
}

// A batch is granted if those of its slabs that are in the queue are together.
pub spec fn grants(queue: [Slab], request: Request) -> Bool {
  match request {
    :before(first, second) => precedes(queue, first, second)
    :together(batch) => is_unbroken(queue, batch)
    :cancel(slab) => not queue.has(slab)
  }
}

// If the outcome is listed under "Edits kept", the queue does what the request asks.
pub spec fn bears_out(queue: [Slab], request: Request, outcome: Outcome) -> Bool {
  if outcome is :kept | :salvaged(:canceled(_)) { grants(queue, request) }
}

// The outcome's reason is true, and it only has none if the request lost no slab to a cancellation.
pub spec fn explains(
  queue: [Slab],
  started_count: Int,
  request: Request,
  outcome: Outcome,
) -> Bool {
  match outcome {
    :kept => request is :cancel(_) or every slab in request.slabs() { queue.has(slab) }
    :salvaged(reason) | :dropped(reason) => is_true(queue, started_count, request, reason)
  }
}

pub spec fn is_true(queue: [Slab], started_count: Int, request: Request, reason: Reason) -> Bool {
  match reason {
    :too_late(slab) => request.slabs().has(slab)
      and not grants(queue, request)
      and any at in 0..started_count { queue.get(at) == slab }
    :canceled(slab) => request.slabs().has(slab) and not queue.has(slab)
    :overruled(_) => false  // That takes other edits to show, and not just a queue.
  }
}
