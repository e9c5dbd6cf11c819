// Why a gap in a batch's positions says whether the mill has split it.
part of salvage

spec fn divides(progress: Progress, batch: [Slab], rolled: [Slab], waiting: [Slab]) -> Bool {
  (every slab in rolled { batch.has(slab) and progress.started.has(slab) })
    and (every slab in waiting { batch.has(slab) and progress.is_waiting(slab) })
    and (every slab in batch {
      if progress.started.has(slab) {
        rolled.has(slab)
      } else {
        waiting.has(slab) or progress.canceled.has(slab)
      }
    })
    and (if batch.all_distinct(slab => slab) { rolled.all_distinct(slab => slab) })
}

spec fn lays_out(progress: Progress, rolled: [Slab], waiting: [Slab], positions: [Int]) -> Bool {
  positions.size == rolled.size + waiting.size
    and (every at, slab in rolled { progress.started.get(slab) == positions[at] })
    and (every j in 0..rolled.size {
      every i in 0..j { positions[i] <= positions[j] }
    })
    and every at in rolled.size..positions.size {
      positions[at] == progress.started.size + at - rolled.size
    }
}

// With no gap, the batch stays unbroken as long as its waiting slabs go next, or if none has
// started, as long as they go together.
proof fn unsplit_batch(
  progress: Progress,
  batch: [Slab],
  rolled: [Slab],
  waiting: List<Slab>,
  positions: [Int],
) {
  require divides(progress, batch, rolled, waiting), lays_out(progress, rolled, waiting, positions)
  require every at in 0..positions.size { positions[at] == positions[0] + at }

  spec count = progress.started.size
  claim every queue: List<Slab> {
    if progress.fits(queue)
        and (waiting.size == 0
          or if rolled.size > 0 {
            Rule.next(waiting).is_obeyed_by(queue[count..])
          } else {
            is_unbroken(queue[count..], waiting)
          }) {
      is_unbroken(queue, batch)
    }
  } by {
    if rolled.size > 0 {
      spec from = positions[0]
      prove every at in from..from + rolled.size { queue.get(at) == rolled[at - from] }
      prove waiting.size == 0 or (positions[rolled.size] == count and from + rolled.size == count)
    }
  }
}

// With a gap, the batch is broken however the waiting slabs are ordered, and the slab before
// the gap is to blame.
proof fn split_batch(
  progress: Progress,
  batch: List<Slab>,
  rolled: [Slab],
  waiting: [Slab],
  positions: [Int],
  split_at: Int,
) {
  require divides(progress, batch, rolled, waiting), lays_out(progress, rolled, waiting, positions)
  require 0 < split_at < positions.size and positions[split_at] != positions[split_at - 1] + 1

  spec last = positions[split_at - 1]
  claim split_at <= rolled.size
  claim every queue: List<Slab> {
    if progress.fits(queue)
        and progress.has_the_rest(queue, batch)
        and batch.all_distinct(slab => slab) {
      not is_unbroken(queue, batch)
        and queue.get(last) == rolled[split_at - 1]
        and is_spoiled_at(queue, progress.started.size, :together(batch), last)
    }
  } by {
    // The slab just after the gap opens isn't one of the batch's.
    prove not rolled.has(queue[last + 1])
  }
}

// After the last gap, the batch is unbroken on the same terms as one that has no gap.
proof fn rest_of_split_batch(
  progress: Progress,
  batch: [Slab],
  rolled: [Slab],
  waiting: List<Slab>,
  positions: [Int],
  split_at: Int,
) {
  require divides(progress, batch, rolled, waiting), lays_out(progress, rolled, waiting, positions)
  require 0 < split_at < positions.size and split_at <= rolled.size
  require every at in split_at..positions.size {
    positions[at] == positions[split_at] + at - split_at
  }

  spec count = progress.started.size
  claim every queue: List<Slab> {
    if progress.fits(queue)
        and (waiting.size == 0
          or if split_at < rolled.size {
            Rule.next(waiting).is_obeyed_by(queue[count..])
          } else {
            is_unbroken(queue[count..], waiting)
          }) {
      is_unbroken_after(queue, batch, rolled[split_at - 1])
    }
  } by {
    // Of the slabs started after `last`, the batch has just those from `from` up to `to`.
    spec last = positions[split_at - 1]
    spec from = positions[split_at]
    spec to = from + rolled.size - split_at
    prove every at in 0..queue.size { (queue[at] == rolled[split_at - 1]) == (at == last) }
    prove every at in from..to { queue.get(at) == rolled[split_at + at - from] }
    prove every at in last + 1..count { batch.has(queue[at]) == (from <= at < to) }
    prove waiting.size == 0 or (positions[rolled.size] == count and to == count)
  }
}
