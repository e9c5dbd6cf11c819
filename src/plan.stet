// Merges a history into a queue. A plan depends on the history alone, which is why nodes agree.
part proofs/plan

import ./facts { Edit, Fact }
import ./history { History, is_newest_first }
import ./judging { Entry, can_be_too_steep, edits_of, is_fair, judge, was_closed }
import ./meaning { bears_out, explains }
import ./order { Rule }
import ./places
import ./plant { Plant, Slab }
import ./progress { Progress, has_cancel_request, progress_of }
import ./salvage { Outcome }
import ./width_check { check_widths, forced_queue, has_only_forced_violations }

pub type Plan {
  pub readonly queue: List<Slab>,  // The started slabs, and then the waiting ones.
  pub readonly started_count: Size,
  pub readonly entries: List<Entry>,  // One for each edit, newest first.
}
  claim is_newest_first(edits_of(@entries))
  claim every entry in @entries { is_true_of(entry, @queue, @started_count) }

pub data Verdict { change: Edit, outcome: Outcome }

pub fn merge(known: History) -> Plan {
  // Started work stays where the mill put it.
  claim result.started_count == known.starts.size <= result.queue.size
  claim every at, start in known.starts { result.queue[at] == start.slab }

  // Every uncanceled slab appears exactly once, and nothing else appears.
  claim every slab: Slab {
    result.queue.count_of(slab) == if belongs_in_queue(known, slab) { 1 } else { 0 }
  }

  // Every known edit is judged, and no other.
  claim every change: Edit {
    edits_of(result.entries).has(change) == known.has_edit(change)
  }

  claim every entry in result.entries { entry.heeds(known) }

  // With `enforce`, any violation ahead of the mill would be there without the unforced requests.
  claim if known.site.limits.is_enforced {
    has_only_forced_violations(
      known.site.value,
      result.queue,
      result.started_count,
      forced_queue(
        result.queue[..result.started_count],
        waiting_slabs(known, progress_of(known)),
        result.entries,
      ),
    )
  }

  progress = progress_of(known)
  waiting = waiting_slabs(known, progress)
  entries = judge(known, progress, waiting)
  ordered = in_order(waiting, entries.filter_map(entry => entry.kept_rule()))
  queue = known.started() + ordered[..]
  started_count = known.starts.size
  if known.site.limits.is_enforced {
    forced = forced_queue(queue[..started_count], waiting, entries)
    check_widths(known.site.value, queue, started_count, forced)
  }

  prove every slab in queue { slab < known.site.slabs.size }
  proof entries_are_true(known, progress, entries, queue, ordered)
  Plan { queue, started_count, entries }
}

// They're in the original order, which the kept requests then change.
fn waiting_slabs(known: History, progress: Progress) -> List<Slab> {
  claim every slab: Slab {
    result.count_of(slab)
      == if slab < known.site.slabs.size and progress.is_waiting(slab) { 1 } else { 0 }
  }

  places.in_original_order(progress.waiting(known.site.slabs.size), known.lost_places())
}

// The search only proposes positions, so no mistake in it can lose or repeat a slab.
fn in_order(waiting: [Slab], rules: [Rule]) -> List<Slab> {
  proved require waiting.all_distinct(slab => slab)
  claim is_permutation(result, waiting)
  claim every rule in rules { rule.is_obeyed_by(result) }

  proposal = order.arrange(waiting, rules) else panic("the kept rules contradict each other")
  positions = Map.of_pairs(List.filled_by(proposal.size, at => (proposal[at], at)))
  ordered = waiting.sorted_by(slab => positions[slab])
  if not rules.all(rule => rule.holds_in(ordered)) { panic("the queue breaks a kept rule") }
  ordered
}

// What became of each edit, oldest first.
pub fn Plan.verdicts(self) -> List<Verdict> {
  claim result.map(verdict => verdict.change) == edits_of(@entries).reversed()

  // Whatever is reported as kept, in full or in part, is true of the whole queue.
  claim every verdict in result { bears_out(@queue, verdict.change.request, verdict.outcome) }

  // Each outcome is the one that its entry's state calls for.
  claim every at in 0..@entries.size {
    is_fair(@entries, at, result[@entries.size - 1 - at].outcome)
  }

  var verdicts = List<Verdict>()
  for at, entry in reverse @entries {
    verdicts.push(Verdict { change: entry.change, outcome: judging.outcome(@entries, at) })
  }

  verdicts
}

// Any reason that the entry gives is true of the queue, which does whatever the entry promises.
spec fn is_true_of(entry: Entry, queue: [Slab], started_count: Int) -> Bool {
  match entry.state {
    // These promise nothing, and it takes a history to show why.
    :withdrawn(_) | :closed(_) => true
    :decided(outcome) => explains(queue, started_count, entry.change.request, outcome)
      and bears_out(queue, entry.change.request, outcome)
    :open(bid, fate) => explains(queue, started_count, entry.change.request, bid.if_kept)
      and if fate is :kept { bears_out(queue, entry.change.request, bid.if_kept) }
  }
}

spec fn belongs_in_queue(known: History, slab: Slab) -> Bool {
  slab < known.site.slabs.size and (known.has_started(slab) or not has_cancel_request(known, slab))
}
