// What a verdict says about a queue. Only claims use these, and they share no code with the merge.
import ./facts { Request }
import ./plant { Slab }
import ./salvage { Outcome }

pub spec fn precedes(queue: [Slab], first: Slab, second: Slab) -> Bool {
  any j in 0..queue.size {
    queue[j] == second and any i in 0..j { queue[i] == first }
  }
}

// No other slab lies between two of the batch's.
pub spec fn is_unbroken(queue: [Slab], batch: [Slab]) -> Bool {
  every k in 0..queue.size {
    every j in 0..k {
      every i in 0..j {
        if batch.has(queue[i]) and batch.has(queue[k]) { batch.has(queue[j]) }
      }
    }
  }
}

// A batch is granted if those of its slabs that are in the queue are together.
pub spec fn grants(queue: [Slab], request: Request) -> Bool {
  match request {
    :before(first, second) => precedes(queue, first, second)
    :together(batch) => is_unbroken(queue, batch)
    :cancel(slab) => not queue.has(slab)
  }
}

// If the outcome is listed under "Edits kept", the queue does what the request asks.
pub spec fn bears_out(queue: [Slab], request: Request, outcome: Outcome) -> Bool {
  if outcome is :kept | :salvaged(:canceled(_)) { grants(queue, request) }
}
