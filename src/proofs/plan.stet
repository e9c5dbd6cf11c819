// What holds from a history all the way to its verdicts. The only terms here are those that
// nothing else uses: each of the others is in the module whose claims first need it.
part of plan

// Nodes that know the same facts settle every contradiction the same way.
pub proof fn same_facts_make_the_same_plan(one: History, other: History) {
  require history.same_plant(one, other)
  require every fact: Fact { one.knows(fact) == other.knows(fact) }
  claim merge(one).queue == merge(other).queue
  claim merge(one).verdicts() == merge(other).verdicts()

  history.same_facts_make_equal_histories(one, other)
}

// No edit is dropped in silence, or reported twice.
pub proof fn each_edit_gets_one_verdict(known: History, change: Edit) {
  claim if merge(known) returns merged and merged.verdicts() returns verdicts {
    verdicts.map(verdict => verdict.change).count_of(change)
      == if known.has_edit(change) { 1 } else { 0 }
  }

  if merge(known) returns merged { prove edits_of(merged.entries).all_distinct(each => each) }
}

// Each reason is true of the queue, or names only newer edits that aren't dropped, or else is a
// drop for width, which takes `enforce` and an unforced put or batch. This leaves out the requests
// that the mill has closed, whose reasons were true of its queue at the time. The next proof covers
// those that are withdrawn, so no other edit is ever reported as that.
pub proof fn reasons_are_true(known: History, merged: Plan, verdicts: List<Verdict>, at: Size) {
  require merged == merge(known), verdicts == merged.verdicts()
  require at < verdicts.size and not was_closed(known, verdicts[at].change.id)
  require not known.is_withdrawn(verdicts[at].change.id)
  claim explains(
    merged.queue,
    merged.started_count,
    verdicts[at].change.request,
    verdicts[at].outcome,
  )
    or blames_newer_winners(verdicts, verdicts[at])
    or is_rightly_too_steep(known.site.value, verdicts[at])

  spec last = verdicts.size - 1
  prove every i, entry in merged.entries {
    verdicts[last - i].change == entry.change
      and is_fair(merged.entries, i, verdicts[last - i].outcome)
  }
}

// A withdrawn edit is reported as that, whatever else has become of it, and a withdrawal as kept.
pub proof fn withdrawals_are_reported(
  known: History,
  merged: Plan,
  verdicts: List<Verdict>,
  at: Size,
) {
  require merged == merge(known), verdicts == merged.verdicts(), at < verdicts.size
  claim if known.is_withdrawn(verdicts[at].change.id) {
    verdicts[at].outcome is :dropped(:withdrawn(by))
      and known.is_withdrawn_by(verdicts[at].change.id, by)
  }

  claim if verdicts[at].change.request is :withdraw(_) { verdicts[at].outcome is :kept }
}

spec fn is_rightly_too_steep(site: Plant, loser: Verdict) -> Bool {
  loser.outcome is :dropped(:too_steep(_)) and can_be_too_steep(site, loser.change)
}

spec fn blames_newer_winners(verdicts: [Verdict], loser: Verdict) -> Bool {
  loser.outcome is :dropped(:overruled(rivals)) and every id in rivals {
    any winner in verdicts {
      winner.change.id == id
        and winner.change.outranks(loser.change)
        and winner.outcome is not :dropped(_)
    }
  }
}

// Each entry is true of any queue that fits the progress and obeys the kept rules.
proof fn entries_are_true(
  known: History,
  progress: Progress,
  entries: [Entry],
  queue: List<Slab>,
  ordered: [Slab],
) {
  require progress.fits(queue), queue[progress.started.size..] == ordered
  require every slab: Slab {
    if slab < known.site.slabs.size { queue.has(slab) or progress.canceled.has(slab) }
  }

  require every entry in entries {
    known.has_edit(entry.change) and entry.state.follows_from(progress, entry.change.request)
  }

  require every entry in entries {
    if entry.kept_rule() is some(rule) { rule.is_obeyed_by(ordered) }
  }

  claim every entry in entries { is_true_of(entry, queue, progress.started.size) } by {
    // A request names only real slabs, so each of them is queued or canceled.
    prove entry.change.request.makes_sense(known.site.slabs.size)
  }
}
