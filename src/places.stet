// With `enforce`, a canceled slab can lose its place, so that the mill isn't sent back for it if it
// returns. It's then *displaced*, and counts as last in the original queue.
import ./plant { Plant, Slab }
import ./salvage { Progress }

// `slabs` is in ascending order. Displaced slabs keep that order among themselves.
pub fn in_original_order(take slabs: List<Slab>, displaced: Set<Slab>) -> List<Slab> {
  if displaced.is_empty() { return slabs }
  slabs.sorted_by(slab => displaced.has(slab))
}

// The slabs that lose their place when the mill starts `next`, which is waiting.
pub fn displaced_by(
  next: Slab,
  site: Plant,
  progress: Progress,
  displaced: Set<Slab>,
) -> List<Slab> {
  if not site.limits.is_enforced { return [] }

  // No slab that's reached here has an earlier one waiting, so `next` is a later one.
  var losers = List<Slab>()
  for slab in 0..site.slabs.size {
    if displaced.has(slab) { continue }
    if progress.is_waiting(slab) { break }
    if progress.canceled.has(slab) and not site.width_violations([next, slab]).is_empty() {
      losers.push(slab)
    }
  }

  losers
}
