// Prepares the fact that the mill records when it starts a slab.
import ./facts { EditId, Reason, Start }
import ./history { History }
import ./judging { Entry, is_fair }
import ./places
import ./plan { merge }
import ./plant { Slab }

// The start of the first waiting slab, if there is one.
pub fn next_start(known: History) -> Start? {
  claim (result is none) == (known.starts.size >= merge(known).queue.size)
  claim if result is some(start) {
    start.position == known.starts.size
      and start.slab == merge(known).queue[start.position]
      and start.heard == known.version().edits
  }

  claim if result is some(start) { closes_only_losers(start.closed, merge(known).entries) }
  claim if result is some(start) { closes_every_width_drop(start.closed, merge(known).entries) }

  merged = merge(known)
  waiting = merged.queue[merged.started_count..]
  slab = try waiting.first()
  Start {
    position: merged.started_count,
    slab,
    heard: known.version().edits,
    closed: closed_by_starting(slab, merged.entries),
    lost_places: places.lost_by_starting(known, waiting),
  }
}

// Any start makes a drop for width final. An overruled request is open until it's out of reach.
fn closed_by_starting(slab: Slab, entries: [Entry]) -> List<(EditId, Reason)> {
  claim closes_only_losers(result, entries) and closes_every_width_drop(result, entries)

  var closed = List<(EditId, Reason)>()
  for at, entry in entries {
    is_final = match entry.state {
      :open(_, :too_steep(_)) => true
      :open(bid, :overruled) => bid.rule.is_broken_by_starting(slab)
      else => false
    }

    if is_final and judging.outcome(entries, at) is :dropped(reason) {
      closed.push((entry.change.id, reason))
    }
  }

  closed
}

// Each is overruled or dropped for width, and is given the reason that it lost.
spec fn closes_only_losers(closed: [(EditId, Reason)], entries: [Entry]) -> Bool {
  every closing in closed {
    any at, entry in entries {
      entry.change.id == closing.0
        and entry.state is :open(_, :overruled | :too_steep(_))
        and is_fair(entries, at, :dropped(closing.1))
    }
  }
}

spec fn closes_every_width_drop(closed: [(EditId, Reason)], entries: [Entry]) -> Bool {
  every entry in entries {
    if entry.state is :open(_, :too_steep(_)) {
      any closing in closed { closing.0 == entry.change.id }
    }
  }
}
