// Merges a history into a queue. A plan depends on the history alone, which is why nodes agree.
part proofs/plan

import ./conflicts
import ./facts { Edit, EditId, Fact, Reason, Request, Start }
import ./history { History, is_newest_first }
import ./meaning { are_neighbors, bears_out, explains }
import ./order { Rule }
import ./places
import ./plant { Neighbors, Plant, Slab, is_too_steep }
import ./progress { Progress, has_cancel_request, progress_of }
import ./salvage { Outcome, Remainder, accounts_for, is_enough }
import ./widths { Ahead, Demand, Fate }

pub type Plan {
  pub readonly queue: List<Slab>,  // The started slabs, and then the waiting ones.
  pub readonly started_count: Size,
  entries: List<Entry>,            // One for each edit, newest first.
  pub readonly heard: List<Size>,  // How many of those are by each author.
  waiting: List<Slab>,             // In their original order.
  next_displaced: List<Slab>,      // The slabs that would lose their place with the next start.
}
  claim is_newest_first(edits_of(@entries))
  claim every entry in @entries { entry.is_true_of(@queue, @started_count) }

data Entry { change: Edit, state: State }

// What has become of an edit.
type State =
  | withdrawn(by: EditId)
  | closed(Reason)    // A start made its drop final, and recorded this reason.
  | decided(Outcome)  // It asks nothing of the waiting slabs, so no order could change this.
  | open(Bid, Fate)   // It still asks something of them, and is kept, overruled or too steep.

// What a request still asks of the waiting slabs, and its outcome if that's done.
data Bid { rule: Rule, if_kept: Outcome } where if_kept is not :dropped(_)

// Any reason that the entry gives is true of the queue, which does whatever the entry promises.
spec fn Entry.is_true_of(self, queue: [Slab], started_count: Int) -> Bool {
  match @state {
    // These promise nothing, and it takes a history to show why.
    :withdrawn(_) | :closed(_) => true
    :decided(outcome) => explains(queue, started_count, @change.request, outcome)
      and bears_out(queue, @change.request, outcome)
    :open(bid, fate) => explains(queue, started_count, @change.request, bid.if_kept)
      and if fate is :kept { bears_out(queue, @change.request, bid.if_kept) }
  }
}

spec fn edits_of(entries: [Entry]) -> [Edit] { entries.map(entry => entry.change) }

pub data Verdict { change: Edit, outcome: Outcome }

pub fn merge(known: History) -> Plan {
  // Started work stays where the mill put it.
  claim result.started_count == known.starts.size <= result.queue.size
  claim every at, start in known.starts { result.queue[at] == start.slab }

  // Every uncanceled slab appears exactly once, and nothing else appears.
  claim every slab: Slab {
    result.queue.count_of(slab) == if belongs_in_queue(known, slab) { 1 } else { 0 }
  }

  // Every known edit is judged, and no other.
  claim every change: Edit {
    edits_of(result.entries).has(change) == known.has_edit(change)
  }

  claim result.heard == known.version().edits

  claim every entry in result.entries { entry.heeds(known) }

  // With `enforce`, any violation ahead of the mill would be there without the unforced requests.
  claim if known.site.limits.is_enforced {
    every at in max(1, result.started_count)..result.queue.size {
      if is_too_steep(known.site.value, result.queue, at) {
        are_neighbors(result.forced_queue(), result.queue[at - 1], result.queue[at])
      }
    }
  }

  progress = progress_of(known)
  displaced = Set.of(known.starts.flat_map(start => start.displaced))
  waiting = places.in_original_order(progress.waiting(known.site.slabs.size), displaced)
  started = known.started()
  ahead = Ahead { site: known.site.value, last_started: started.last(), waiting }
  entries = judge(known, progress, ahead)
  ordered = in_order(waiting, entries.filter_map(entry => entry.kept_rule()))

  next_displaced: List<Slab> = match ordered.first() {
    some(next) => places.displaced_by(next, known.site.value, progress, displaced)
    none => []
  }

  spec rest = ordered
  queue = started + ordered
  prove queue[progress.started.size..] == rest and every slab in rest { progress.is_waiting(slab) }
  prove every slab in queue { slab < known.site.slabs.size }
  proof verdicts_hold(known, progress, entries, queue)
  merged = Plan {
    queue,
    started_count: known.starts.size,
    entries,
    heard: known.version().edits,
    waiting,
    next_displaced,
  }

  if known.site.limits.is_enforced and merged.has_avoidable_violation(known.site.value) {
    panic("the queue has an avoidable violation")
  }

  merged
}

// The search for what to drop only proposes, and this has the last word.
fn Plan.has_avoidable_violation(self, site: Plant) -> Bool {
  claim if not result {
    every at in max(1, @started_count)..@queue.size {
      if is_too_steep(site, @queue, at) {
        are_neighbors(@forced_queue(), @queue[at - 1], @queue[at])
      }
    }
  }

  forced = @forced_queue()
  for found in site.width_violations(@queue) {
    if found.position < @started_count { continue }
    at = forced.find(@queue[found.position - 1]) else panic("both queues have the same slabs")
    if forced.get(at + 1) != @queue[found.position] { return true }
  }

  false
}

// The queue that's given by just the starts, the cancellations and the kept forced requests.
fn Plan.forced_queue(self) -> List<Slab> {
  rules = @entries.filter(entry => entry.change.is_forced).filter_map(entry => entry.kept_rule())
  ordered = order.arrange(@waiting, rules) else panic("the kept rules contradict each other")
  @queue[..@started_count] + ordered
}

spec fn belongs_in_queue(known: History, slab: Slab) -> Bool {
  slab < known.site.slabs.size and (known.has_started(slab) or not has_cancel_request(known, slab))
}

fn judge(known: History, progress: Progress, ahead: Ahead) -> List<Entry> {
  proved require every slab: Slab {
    if has_cancel_request(known, slab) { not progress.is_waiting(slab) }
  }

  proved require ahead.site.limits == known.site.limits
  claim edits_of(result) == known.newest_first()
  claim every change: Edit { edits_of(result).has(change) == known.has_edit(change) }
  claim every entry in result { entry.state.follows_from(progress, entry.change.request) }
  claim every entry in result { entry.heeds(known) }

  closed = Map.of_pairs(known.starts.flat_map(start => start.closed))
  withdrawals = known.withdrawals()
  var entries = known.newest_first().map(change => match withdrawals.get(change.id) {
    some(by) => Entry { change, state: :withdrawn(by) }
    none => Entry { change, state: unopposed(change, progress, closed) }
  })

  spec was = entries
  open = List.filled_by(entries.size, at => at).filter(at => entries[at].state is :open(_, _))
  for i, settled in widths.settle(ahead, open.map(at => entries[at].demand(known))) {
    invariant every entry in entries { entry.heeds(known) }
    invariant every at in open { entries[at].change == edits_of(was)[at] }

    if edit entries[open[i]].state is :open(_, fate) { fate = settled }
  }

  entries
}

// The state of an edit that isn't withdrawn, if it had no rivals and no width limits to meet.
// A request that the mill has closed keeps the mill's reason, unless it has come true after all:
// the mill rolled it as asked anyway, or the slabs that it left out of a batch are canceled.
fn unopposed(change: Edit, progress: Progress, closed: Map<EditId, Reason>) -> State {
  proved require if change.request is :cancel(slab) { not progress.is_waiting(slab) }
  claim result.follows_from(progress, change.request)
  claim match result {
    :withdrawn(_) => false
    :closed(reason) => closed.get(change.id) == reason
    :decided(outcome) => outcome.is_granted() or not closed.has(change.id)
    :open(_, fate) =>
      fate is :kept and not closed.has(change.id) and change.request is :before(_, _) | :together(_)
  }

  claim if change.request is :withdraw(_) { result == :decided(:kept) }

  left = salvage.remainder(progress, change.request)
  if not left.has_come_true() and closed.get(change.id) is some(reason) { return :closed(reason) }
  match left.rule {
    some(rule) => :open(Bid { rule, if_kept: left.outcome }, :kept)
    none => :decided(left.outcome)
  }
}

fn Entry.demand(self, known: History) -> Demand {
  :open(bid, _) = @state else panic("only an open request is a demand")
  Demand {
    rule: bid.rule,
    is_forced: @change.is_forced,
    is_new: not @change.is_forced and known.is_new(@change.id),
  }
}

fn Entry.kept_rule(self) -> Rule? {
  if @state is :open(bid, :kept) { bid.rule } else { none }
}

// The search only proposes positions, so no mistake in it can lose or repeat a slab.
fn in_order(waiting: [Slab], rules: [Rule]) -> List<Slab> {
  proved require waiting.all_distinct(slab => slab)
  claim is_permutation(result, waiting)
  claim every rule in rules { rule.is_obeyed_by(result) }

  proposal = order.arrange(waiting, rules) else panic("the kept rules contradict each other")
  positions = Map.of_pairs(List.filled_by(proposal.size, at => (proposal[at], at)))
  ordered = waiting.sorted_by(slab => positions[slab])
  if not rules.all(rule => rule.holds_in(ordered)) { panic("the queue breaks a kept rule") }
  ordered
}

// What became of each edit, oldest first.
pub fn Plan.verdicts(self) -> List<Verdict> {
  claim result.map(verdict => verdict.change) == edits_of(@entries).reversed()

  // Whatever is reported as kept, in full or in part, is true of the whole queue.
  claim every verdict in result { bears_out(@queue, verdict.change.request, verdict.outcome) }

  // Each outcome is the one that its entry's state calls for.
  claim every at in 0..@entries.size { @is_fair(at, result[@entries.size - 1 - at].outcome) }

  var verdicts = List<Verdict>()
  for at, entry in reverse @entries {
    verdicts.push(Verdict { change: entry.change, outcome: @outcome(at) })
  }

  verdicts
}

// Finding a loser's rivals is slow, so it's left until someone asks.
fn Plan.outcome(self, at: Int) -> Outcome {
  claim @is_fair(at, result)

  match @entries[at].state {
    :withdrawn(by) => :dropped(:withdrawn(by))
    :closed(reason) => :dropped(reason)
    :decided(outcome) => outcome
    :open(bid, :kept) => bid.if_kept

    // A late batch is still called late when what's left of it loses.
    :open(bid, _) if bid.if_kept is :salvaged(:too_late(slab)) => :dropped(:too_late(slab))
    :open(_, :too_steep(violation)) => :dropped(:too_steep(violation))
    :open(bid, :overruled) => {
      winners = @entries[..at].filter(entry => entry.state is :open(_, :kept))
      rivals = conflicts.rivals(bid.rule, winners.filter_map(entry => entry.kept_rule()))
      :dropped(:overruled(rivals.map(position => winners[position].change.id)))
    }
  }
}

// The fact that the mill records when it starts the first waiting slab, if there is one.
pub fn Plan.next_start(self) -> Start? {
  claim (result is none) == (@started_count >= @queue.size)
  claim if result is some(start) {
    start.position == @started_count
      and start.slab == @queue[@started_count]
      and start.heard == @heard
  }

  // It only closes requests that it has dropped, and it blames only newer winners or a split batch.
  claim if result is some(start) {
    every closing in start.closed { @can_close(closing.0, closing.1) }
  }

  // It closes every request that it has dropped for width.
  claim if result is some(start) {
    every entry in @entries {
      if entry.state is :open(_, :too_steep(_)) {
        any closing in start.closed { closing.0 == entry.change.id }
      }
    }
  }

  slab = try @queue.get(@started_count)
  var start = Start { position: @started_count, slab, heard: @heard, displaced: @next_displaced }
  for at, entry in @entries {
    if entry.is_closed_by_starting(slab) and @outcome(at) is :dropped(reason) {
      start.closed.push((entry.change.id, reason))
    }
  }

  start
}

// Any start makes a drop for width final. An overruled request is open until it's out of reach.
fn Entry.is_closed_by_starting(self, slab: Slab) -> Bool {
  match @state {
    :open(_, :too_steep(_)) => true
    :open(bid, :overruled) => bid.rule.is_broken_by_starting(slab)
    else => false
  }
}
