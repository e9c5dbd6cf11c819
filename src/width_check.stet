// Checks at run time that a merge with `enforce` has no avoidable violation. The search in
// widths.stet only proposes what to drop, and this has the last word.
import ./judging { Entry }
import ./meaning { are_neighbors }
import ./order
import ./plant { Plant, Slab, is_too_steep }

// The queue that's given by just the starts, the cancellations and the kept forced requests.
pub fn forced_queue(started: [Slab], waiting: [Slab], entries: [Entry]) -> List<Slab> {
  rules = entries.filter(entry => entry.change.is_forced).filter_map(entry => entry.kept_rule())
  ordered = order.arrange(waiting, rules) else panic("the kept rules contradict each other")
  started + ordered
}

pub fn check_widths(site: Plant, queue: [Slab], started_count: Int, forced: [Slab]) {
  claim has_only_forced_violations(site, queue, started_count, forced)

  for found in site.find_violations(queue) {
    if found.position < started_count { continue }
    at = forced.find(found.violation.from) else panic("both queues have the same slabs")
    if forced.get(at + 1) != found.violation.to { panic("the queue has an avoidable violation") }
  }
}

// Each violation ahead of the mill is in the `forced` queue too.
pub spec fn has_only_forced_violations(
  site: Plant,
  queue: [Slab],
  started_count: Int,
  forced: [Slab],
) -> Bool {
  every at in max(1, started_count)..queue.size {
    if is_too_steep(site, queue, at) { are_neighbors(forced, queue[at - 1], queue[at]) }
  }
}
