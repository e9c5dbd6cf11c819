// With `enforce`, a canceled slab can lose its place, so that the mill isn't sent back for it if it
// returns. It then counts as last in the original queue.
import ./history { History }
import ./plant { Slab, is_too_steep }

// In the original queue, where the slabs that have lost their place come last, in their old order.
spec fn is_earlier(one: Slab, other: Slab, lost: Set<Slab>) -> Bool {
  if lost.has(one) == lost.has(other) { one < other } else { lost.has(other) }
}

pub fn in_original_order(take slabs: List<Slab>, lost: Set<Slab>) -> List<Slab> {
  proved require every j in 0..slabs.size {
    every i in 0..j { slabs[i] < slabs[j] }
  }

  claim is_permutation(result, old slabs)
  claim every j in 0..result.size {
    every i in 0..j { is_earlier(result[i], result[j], lost) }
  }

  if lost.is_empty() { return slabs }
  slabs.sorted_by(slab => lost.has(slab))
}

// The slabs that lose their place when the mill starts the first of `waiting`, which is the rest of
// its queue.
pub fn lost_by_starting(known: History, waiting: [Slab]) -> List<Slab> {
  proved require waiting.size > 0 and every slab in waiting { slab < known.site.slabs.size }
  claim every slab: Slab {
    result.has(slab)
      == (known.site.limits.is_enforced
        and not known.lost_places().has(slab)
        and loses_place(slab, known, waiting, known.lost_places()))
  }

  if not known.site.limits.is_enforced { return [] }

  lost = known.lost_places()
  var is_started = List.filled(known.site.slabs.size, false)
  for at, start in known.starts {
    invariant every slab, has in is_started {
      has == any i in 0..at { known.starts[i].slab == slab }
    }

    is_started[start.slab] = true
  }

  // Up to the earliest waiting slab, each one that still has its place is started or canceled.
  earliest = waiting.filter(slab => not lost.has(slab)).min() else known.site.slabs.size
  var losers = List<Slab>()
  for slab in 0..earliest {
    invariant every each: Slab {
      losers.has(each)
        == (each < slab and not lost.has(each) and loses_place(each, known, waiting, lost))
    }

    if is_started[slab] or lost.has(slab) { continue }
    if not known.site.find_violations([waiting[0], slab]).is_empty() { losers.push(slab) }
  }

  losers
}

// A slab is canceled if it's neither started nor waiting.
spec fn loses_place(slab: Slab, known: History, waiting: [Slab], lost: Set<Slab>) -> Bool {
  slab < known.site.slabs.size
    and not known.has_started(slab)
    and not waiting.has(slab)
    and is_earlier(slab, waiting[0], lost)
    and is_too_steep(known.site.value, [waiting[0], slab], 1)
    and every other in waiting { not is_earlier(other, slab, lost) }
}
