// Merges a history into a queue. A plan depends on the history alone, which is why nodes agree.
part proofs/plan

import ./facts { Edit, EditId, Fact, Reason, Start }
import ./history { History, is_newest_first }
import ./judging { Entry, can_be_too_steep, edits_of, is_fair, judge, was_closed }
import ./meaning { are_neighbors, bears_out, explains }
import ./order { Rule }
import ./places
import ./plant { Plant, Slab, is_too_steep }
import ./progress { Progress, has_cancel_request, progress_of }
import ./salvage { Outcome }

pub type Plan {
  pub readonly queue: List<Slab>,  // The started slabs, and then the waiting ones.
  pub readonly started_count: Size,
  entries: List<Entry>,            // One for each edit, newest first.
  pub readonly heard: List<Size>,  // How many of those are by each author.
  waiting: List<Slab>,             // In their original order.
  next_displaced: List<Slab>,      // The slabs that would lose their place with the next start.
}
  claim is_newest_first(edits_of(@entries))
  claim every entry in @entries { is_true_of(entry, @queue, @started_count) }

pub data Verdict { change: Edit, outcome: Outcome }

pub fn merge(known: History) -> Plan {
  // Started work stays where the mill put it.
  claim result.started_count == known.starts.size <= result.queue.size
  claim every at, start in known.starts { result.queue[at] == start.slab }

  // Every uncanceled slab appears exactly once, and nothing else appears.
  claim every slab: Slab {
    result.queue.count_of(slab) == if belongs_in_queue(known, slab) { 1 } else { 0 }
  }

  // Every known edit is judged, and no other.
  claim every change: Edit {
    edits_of(result.entries).has(change) == known.has_edit(change)
  }

  claim result.heard == known.version().edits

  claim every entry in result.entries { entry.heeds(known) }

  // With `enforce`, any violation ahead of the mill would be there without the unforced requests.
  claim if known.site.limits.is_enforced {
    every at in max(1, result.started_count)..result.queue.size {
      if is_too_steep(known.site.value, result.queue, at) {
        are_neighbors(result.forced_queue(), result.queue[at - 1], result.queue[at])
      }
    }
  }

  progress = progress_of(known)
  displaced = Set.of(known.starts.flat_map(start => start.displaced))
  waiting = places.in_original_order(progress.waiting(known.site.slabs.size), displaced)
  started = known.started()
  entries = judge(known, progress, waiting)
  ordered = in_order(waiting, entries.filter_map(entry => entry.kept_rule()))

  next_displaced: List<Slab> = match ordered.first() {
    some(next) => places.displaced_by(next, known.site.value, progress, displaced)
    none => []
  }

  spec rest = ordered
  queue = started + ordered
  prove queue[progress.started.size..] == rest and every slab in rest { progress.is_waiting(slab) }
  prove every slab in queue { slab < known.site.slabs.size }
  proof verdicts_hold(known, progress, entries, queue)
  merged = Plan {
    queue,
    started_count: known.starts.size,
    entries,
    heard: known.version().edits,
    waiting,
    next_displaced,
  }

  if known.site.limits.is_enforced and merged.has_avoidable_violation(known.site.value) {
    panic("the queue has an avoidable violation")
  }

  merged
}

// The search for what to drop only proposes, and this has the last word.
fn Plan.has_avoidable_violation(self, site: Plant) -> Bool {
  claim if not result {
    every at in max(1, @started_count)..@queue.size {
      if is_too_steep(site, @queue, at) {
        are_neighbors(@forced_queue(), @queue[at - 1], @queue[at])
      }
    }
  }

  forced = @forced_queue()
  for found in site.width_violations(@queue) {
    if found.position < @started_count { continue }
    at = forced.find(@queue[found.position - 1]) else panic("both queues have the same slabs")
    if forced.get(at + 1) != @queue[found.position] { return true }
  }

  false
}

// The queue that's given by just the starts, the cancellations and the kept forced requests.
fn Plan.forced_queue(self) -> List<Slab> {
  rules = @entries.filter(entry => entry.change.is_forced).filter_map(entry => entry.kept_rule())
  ordered = order.arrange(@waiting, rules) else panic("the kept rules contradict each other")
  @queue[..@started_count] + ordered
}

// The search only proposes positions, so no mistake in it can lose or repeat a slab.
fn in_order(waiting: [Slab], rules: [Rule]) -> List<Slab> {
  proved require waiting.all_distinct(slab => slab)
  claim is_permutation(result, waiting)
  claim every rule in rules { rule.is_obeyed_by(result) }

  proposal = order.arrange(waiting, rules) else panic("the kept rules contradict each other")
  positions = Map.of_pairs(List.filled_by(proposal.size, at => (proposal[at], at)))
  ordered = waiting.sorted_by(slab => positions[slab])
  if not rules.all(rule => rule.holds_in(ordered)) { panic("the queue breaks a kept rule") }
  ordered
}

// What became of each edit, oldest first.
pub fn Plan.verdicts(self) -> List<Verdict> {
  claim result.map(verdict => verdict.change) == edits_of(@entries).reversed()

  // Whatever is reported as kept, in full or in part, is true of the whole queue.
  claim every verdict in result { bears_out(@queue, verdict.change.request, verdict.outcome) }

  // Each outcome is the one that its entry's state calls for.
  claim every at in 0..@entries.size {
    is_fair(@entries, at, result[@entries.size - 1 - at].outcome)
  }

  var verdicts = List<Verdict>()
  for at, entry in reverse @entries {
    verdicts.push(Verdict { change: entry.change, outcome: judging.outcome(@entries, at) })
  }

  verdicts
}

// The fact that the mill records when it starts the first waiting slab, if there is one.
pub fn Plan.next_start(self) -> Start? {
  claim (result is none) == (@started_count >= @queue.size)
  claim if result is some(start) {
    start.position == @started_count
      and start.slab == @queue[@started_count]
      and start.heard == @heard
  }

  // It only closes requests that it has dropped, and it blames only newer winners or a split batch.
  claim if result is some(start) {
    every closing in start.closed { @can_close(closing.0, closing.1) }
  }

  // It closes every request that it has dropped for width.
  claim if result is some(start) {
    every entry in @entries {
      if entry.state is :open(_, :too_steep(_)) {
        any closing in start.closed { closing.0 == entry.change.id }
      }
    }
  }

  slab = try @queue.get(@started_count)
  var start = Start { position: @started_count, slab, heard: @heard, displaced: @next_displaced }
  for at, entry in @entries {
    if is_closed_by_starting(entry, slab) and judging.outcome(@entries, at) is :dropped(reason) {
      start.closed.push((entry.change.id, reason))
    }
  }

  start
}

// Any start makes a drop for width final. An overruled request is open until it's out of reach.
fn is_closed_by_starting(entry: Entry, slab: Slab) -> Bool {
  match entry.state {
    :open(_, :too_steep(_)) => true
    :open(bid, :overruled) => bid.rule.is_broken_by_starting(slab)
    else => false
  }
}

// Any reason that the entry gives is true of the queue, which does whatever the entry promises.
spec fn is_true_of(entry: Entry, queue: [Slab], started_count: Int) -> Bool {
  match entry.state {
    // These promise nothing, and it takes a history to show why.
    :withdrawn(_) | :closed(_) => true
    :decided(outcome) => explains(queue, started_count, entry.change.request, outcome)
      and bears_out(queue, entry.change.request, outcome)
    :open(bid, fate) => explains(queue, started_count, entry.change.request, bid.if_kept)
      and if fate is :kept { bears_out(queue, entry.change.request, bid.if_kept) }
  }
}

spec fn belongs_in_queue(known: History, slab: Slab) -> Bool {
  slab < known.site.slabs.size and (known.has_started(slab) or not has_cancel_request(known, slab))
}

spec fn Plan.can_close(self, id: EditId, reason: Reason) -> Bool {
  any at, entry in @entries {
    entry.change.id == id
      and entry.state is :open(_, :overruled | :too_steep(_))
      and is_fair(@entries, at, :dropped(reason))
  }
}
