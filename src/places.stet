// With `enforce`, a canceled slab can lose its place, so that the mill isn't sent back for it if it
// returns. It's then *displaced*, and counts as last in the original queue.
import ./history { History }
import ./plant { Slab, is_too_steep }

// In the original queue, where displaced slabs come last, and keep their order among themselves.
spec fn is_earlier(one: Slab, other: Slab, displaced: Set<Slab>) -> Bool {
  if displaced.has(one) == displaced.has(other) { one < other } else { displaced.has(other) }
}

pub fn in_original_order(take slabs: List<Slab>, displaced: Set<Slab>) -> List<Slab> {
  proved require every j in 0..slabs.size {
    every i in 0..j { slabs[i] < slabs[j] }
  }

  claim is_permutation(result, old slabs)
  claim every j in 0..result.size {
    every i in 0..j { is_earlier(result[i], result[j], displaced) }
  }

  if displaced.is_empty() { return slabs }
  slabs.sorted_by(slab => displaced.has(slab))
}

// The slabs that lose their place when the mill starts the first of `waiting`, which is the rest of
// its queue.
pub fn displaced_by(known: History, waiting: [Slab]) -> List<Slab> {
  proved require waiting.size > 0 and every slab in waiting { slab < known.site.slabs.size }
  claim every slab: Slab {
    result.has(slab)
      == (known.site.limits.is_enforced
        and not known.displaced().has(slab)
        and loses_place(slab, known, waiting, known.displaced()))
  }

  if not known.site.limits.is_enforced { return [] }

  displaced = known.displaced()
  var is_started = List.filled(known.site.slabs.size, false)
  for at, start in known.starts {
    invariant every slab, has in is_started {
      has == any i in 0..at { known.starts[i].slab == slab }
    }

    is_started[start.slab] = true
  }

  // Up to the earliest waiting slab, each one that still has its place is started or canceled.
  earliest = waiting.filter(slab => not displaced.has(slab)).min() else known.site.slabs.size
  var losers = List<Slab>()
  for slab in 0..earliest {
    invariant every each: Slab {
      losers.has(each)
        == (each < slab
          and not displaced.has(each)
          and loses_place(each, known, waiting, displaced))
    }

    if is_started[slab] or displaced.has(slab) { continue }
    if not known.site.width_violations([waiting[0], slab]).is_empty() { losers.push(slab) }
  }

  losers
}

// A slab is canceled if it's neither started nor waiting.
spec fn loses_place(slab: Slab, known: History, waiting: [Slab], displaced: Set<Slab>) -> Bool {
  slab < known.site.slabs.size
    and not known.has_started(slab)
    and not waiting.has(slab)
    and is_earlier(slab, waiting[0], displaced)
    and is_too_steep(known.site.value, [waiting[0], slab], 1)
    and every other in waiting { not is_earlier(other, slab, displaced) }
}
