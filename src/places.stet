// With `enforce`, a canceled slab can lose its place, so that the mill isn't sent back for it if it
// returns. It's then *displaced*, and counts as last in the original queue.
import ./plant { Plant, Slab, is_too_steep }
import ./progress { Progress }

// In the original queue, where displaced slabs come last, and keep their order among themselves.
spec fn is_earlier(one: Slab, other: Slab, displaced: Set<Slab>) -> Bool {
  if displaced.has(one) == displaced.has(other) { one < other } else { displaced.has(other) }
}

pub fn in_original_order(take slabs: List<Slab>, displaced: Set<Slab>) -> List<Slab> {
  proved require every j in 0..slabs.size {
    every i in 0..j { slabs[i] < slabs[j] }
  }

  claim is_permutation(result, old slabs)
  claim every j in 0..result.size {
    every i in 0..j { is_earlier(result[i], result[j], displaced) }
  }

  if displaced.is_empty() { return slabs }
  slabs.sorted_by(slab => displaced.has(slab))
}

spec fn loses_place(
  slab: Slab,
  next: Slab,
  site: Plant,
  progress: Progress,
  displaced: Set<Slab>,
) -> Bool {
  slab < site.slabs.size
    and progress.canceled.has(slab)
    and is_earlier(slab, next, displaced)
    and is_too_steep(site, [next, slab], 1)
    and every other in 0..site.slabs.size {
      not (progress.is_waiting(other) and is_earlier(other, slab, displaced))
    }
}

// The slabs that lose their place when the mill starts `next`, which is waiting.
pub fn displaced_by(
  next: Slab,
  site: Plant,
  progress: Progress,
  displaced: Set<Slab>,
) -> List<Slab> {
  proved require next < site.slabs.size and progress.is_waiting(next)
  claim every slab: Slab {
    result.has(slab)
      == (site.limits.is_enforced
        and not displaced.has(slab)
        and loses_place(slab, next, site, progress, displaced))
  }

  if not site.limits.is_enforced { return [] }

  // No slab that's reached here has an earlier one waiting, so `next` is a later one.
  var losers = List<Slab>()
  for slab in 0..site.slabs.size {
    invariant every earlier in 0..slab {
      displaced.has(earlier) or not progress.is_waiting(earlier)
    }

    invariant every each: Slab {
      losers.has(each)
        == (each < slab
          and not displaced.has(each)
          and loses_place(each, next, site, progress, displaced))
    }

    if displaced.has(slab) { continue }
    if progress.is_waiting(slab) { break }
    if progress.canceled.has(slab) and not site.width_violations([next, slab]).is_empty() {
      losers.push(slab)
    }
  }

  losers
}
