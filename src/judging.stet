// Works out what has become of each edit, and why.
import ./conflicts
import ./facts { Edit, EditId, Reason, Request }
import ./history { History }
import ./order { Rule }
import ./plant { Plant, Slab }
import ./progress { Progress, has_cancel_request }
import ./salvage { Outcome, Remainder, accounts_for, is_enough }
import ./widths { Ahead, Demand, Fate }

pub data Entry { change: Edit, state: State }

// What has become of an edit.
pub type State =
  | withdrawn(by: EditId)
  | closed(Reason)    // A start made its drop final, and recorded this reason.
  | decided(Outcome)  // It asks nothing of the waiting slabs, so no order could change this.
  | open(Bid, Fate)   // It still asks something of them, and is kept, overruled or too steep.

// What a request still asks of the waiting slabs, and its outcome if that's done.
pub data Bid { rule: Rule, if_kept: Outcome } where if_kept is not :dropped(_)

// Returns an entry for each edit, newest first. `waiting` is in the original order.
pub fn judge(known: History, progress: Progress, waiting: [Slab]) -> List<Entry> {
  proved require every slab: Slab {
    if has_cancel_request(known, slab) { not progress.is_waiting(slab) }
  }

  claim edits_of(result) == known.newest_first()
  claim every change: Edit { edits_of(result).has(change) == known.has_edit(change) }
  claim every entry in result { entry.state.follows_from(progress, entry.change.request) }
  claim every entry in result { entry.heeds(known) }

  closed = Map.of_pairs(known.starts.flat_map(start => start.closed))
  withdrawals = known.withdrawals()
  var entries = known.newest_first().map(change => match withdrawals.get(change.id) {
    some(by) => Entry { change, state: :withdrawn(by) }
    none => Entry { change, state: unopposed(change, progress, closed) }
  })

  spec was = entries
  ahead = Ahead { site: known.site.value, last_started: known.starts.last()?.slab, waiting }
  open = List.filled_by(entries.size, at => at).filter(at => entries[at].state is :open(_, _))
  for i, settled in widths.settle(ahead, open.map(at => entries[at].demand(known))) {
    invariant every entry in entries { entry.heeds(known) }
    invariant every at in open { entries[at].change == edits_of(was)[at] }

    if edit entries[open[i]].state is :open(_, fate) { fate = settled }
  }

  entries
}

// The state of an edit that isn't withdrawn, if it had no rivals and no width limits to meet.
// A request that the mill has closed keeps the mill's reason, unless it has come true after all:
// the mill rolled it as asked anyway, or the slabs that it left out of a batch are canceled.
fn unopposed(change: Edit, progress: Progress, closed: Map<EditId, Reason>) -> State {
  proved require if change.request is :cancel(slab) { not progress.is_waiting(slab) }
  claim result.follows_from(progress, change.request)
  claim match result {
    :withdrawn(_) => false
    :closed(reason) => closed.get(change.id) == reason
    :decided(outcome) => outcome.is_granted() or not closed.has(change.id)
    :open(_, fate) =>
      fate is :kept and not closed.has(change.id) and change.request is :before(_, _) | :together(_)
  }

  claim if change.request is :withdraw(_) { result == :decided(:kept) }

  left = salvage.remainder(progress, change.request)
  if not left.has_come_true() and closed.get(change.id) is some(reason) { return :closed(reason) }
  match left.rule {
    some(rule) => :open(Bid { rule, if_kept: left.outcome }, :kept)
    none => :decided(left.outcome)
  }
}

fn Entry.demand(self, known: History) -> Demand {
  :open(bid, _) = @state else panic("only an open request is a demand")
  Demand {
    rule: bid.rule,
    is_forced: @change.is_forced,
    is_new: not @change.is_forced and known.is_new(@change.id),
  }
}

pub fn Entry.kept_rule(self) -> Rule? {
  if @state is :open(bid, :kept) { bid.rule } else { none }
}

// Finding a loser's rivals is slow, so it's left until someone asks.
pub fn outcome(entries: [Entry], at: Int) -> Outcome {
  claim is_fair(entries, at, result)

  match entries[at].state {
    :withdrawn(by) => :dropped(:withdrawn(by))
    :closed(reason) => :dropped(reason)
    :decided(outcome) => outcome
    :open(bid, :kept) => bid.if_kept

    // A late batch is still called late when what's left of it loses.
    :open(bid, _) if bid.if_kept is :salvaged(:too_late(slab)) => :dropped(:too_late(slab))
    :open(_, :too_steep(violation)) => :dropped(:too_steep(violation))
    :open(bid, :overruled) => {
      winners = entries[..at].filter(entry => entry.state is :open(_, :kept))
      rivals = conflicts.rivals(bid.rule, winners.filter_map(entry => entry.kept_rule()))
      :dropped(:overruled(rivals.map(position => winners[position].change.id)))
    }
  }
}

pub spec fn edits_of(entries: [Entry]) -> [Edit] { entries.map(entry => entry.change) }

// The entry's state is one that the history allows.
pub spec fn Entry.heeds(self, known: History) -> Bool {
  // An entry is withdrawn just if its edit is, and a withdrawal is always kept.
  if @state is :withdrawn(by) { return known.is_withdrawn_by(@change.id, by) }
  if known.is_withdrawn(@change.id) { return false }
  if @change.request is :withdraw(_) { return @state == :decided(:kept) }

  // It's only closed if one of the mill's starts says so, and then it stays closed unless it has
  // come true, whatever else has been edited.
  if was_closed(known, @change.id) {
    return @state is :closed(_) or (@state is :decided(outcome) and outcome.is_granted())
  }

  @state is not :closed(_)
    and if @state is :open(_, :too_steep(_)) { can_be_too_steep(known.site.value, @change) }
}

pub spec fn was_closed(known: History, id: EditId) -> Bool {
  any start in known.starts {
    any closing in start.closed { closing.0 == id }
  }
}

pub spec fn can_be_too_steep(site: Plant, change: Edit) -> Bool {
  site.limits.is_enforced
    and not change.is_forced
    and change.request is :before(_, _) | :together(_)
}

// The state holds for any queue that fits the progress, and obeys the rule if there is one.
pub spec fn State.follows_from(self, progress: Progress, request: Request) -> Bool {
  match self {
    :withdrawn(_) | :closed(_) => true
    :decided(outcome) => is_enough(progress, Remainder { outcome }, request)
      and accounts_for(progress, outcome, request)
    :open(bid, _) => is_enough(
      progress,
      Remainder { outcome: bid.if_kept, rule: bid.rule },
      request,
    ) and accounts_for(progress, bid.if_kept, request)
  }
}

// The outcome is the one that the entry's state calls for, and only blames newer winners.
pub spec fn is_fair(entries: [Entry], at: Int, outcome: Outcome) -> Bool {
  entry = entries.get(at) else return false
  match entry.state {
    :withdrawn(by) => outcome == :dropped(:withdrawn(by))
    :closed(reason) => outcome == :dropped(reason)
    :decided(decided) => outcome == decided
    :open(bid, :kept) => outcome == bid.if_kept
    :open(bid, fate) => outcome is :dropped(reason) and match reason {
      :overruled(rivals) => every id in rivals {
        any i in 0..at {
          entries[i].change.id == id and entries[i].state is :open(_, :kept)
        }
      }
      :too_steep(violation) => fate == :too_steep(violation)
      else => bid.if_kept == :salvaged(reason)
    }
  }
}
