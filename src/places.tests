// Compares a mill with the rule in NOTES.md, and with one whose plant lists last the slabs that
// have lost their place.
import random
import ./facts { Edit, Reason, Request, Start, mill }
import ./history { History }
import ./models {
  can_follow, first_slabs, position, random_force, random_request, random_withdrawal, safe_plant,
}
import ./node
import ./plan
import ./plant { Plant, Violation }
import ./report

test "slabs lose their place as the rule says, and then count as last for every rule" (seed: u64) {
  var rng = random.new(seed)
  slabs = first_slabs(10)
  site = safe_plant(edit rng, slabs.size)
  var roller = node.recover(mill, site, 1, []), lost = List<Slab>()
  for _ in 0..40 {
    original = slabs.filter(slab => not lost.has(slab)) + lost.sorted()
    expect report_of(roller.known) == report_of(renumbered(roller.known, original))

    match rng.below(10) {
      0..=1 => _ = roller.submit(:cancel(Slab(rng.below(slabs.size))))
      2..=3 => if random_withdrawal(edit rng, roller.known.edits[mill]) is some(withdrawal) {
        _ = roller.submit(withdrawal)
      }
      4..=6 => {
        request = random_request(edit rng, slabs)
        _ = roller.submit(request, random_force(edit rng, request, 0.3))
      }
      else => if roller.start_next() is some(:started(start)) {
        queue = roller.current_plan().queue
        waiting = queue[start.position + 1..]
        expected = slabs.filter(
          slab => not queue.has(slab)
            and position(original, slab) < position(original, start.slab)
            and not waiting.any(other => position(original, other) < position(original, slab))
            and not can_follow(site.value, start.slab, slab)
            and not lost.has(slab)
        )
        expect start.lost_places == expected
        lost.extend(expected)
      }
    }
  }
}

fn report_of(known: History) -> Text {
  report.describe(known.site.value, ["mill"], plan.merge(known))
}

// The same facts, about a plant that lists its slabs in this order, where none has lost its place.
fn renumbered(known: History, original: [Slab]) -> History {
  numbers = first_slabs(original.size).map(slab => Slab(position(original, slab)))
  site = Plant { slabs: original.map(slab => known.site.slabs[slab]), limits: known.site.limits }
  var same = History(Frozen.of(site), 1)
  for made in known.edits[mill] {
    request: Request = match made.request {
      :before(first, second) => :before(numbers[first], numbers[second])
      :together(batch) => :together(batch.map(slab => numbers[slab]))
      :cancel(slab) => :cancel(numbers[slab])
      :withdraw(_) => made.request
    }

    expect same.learn(:edited(Edit { ..made, request }))
  }

  for start in known.starts {
    closed = start.closed.map(((id, reason)) => (id, renumbered_reason(reason, numbers)))
    expect same.learn(:started(Start {
      ..start,
      slab: numbers[start.slab],
      closed,
      lost_places: [],
    }))
  }

  same
}

fn renumbered_reason(reason: Reason, numbers: [Slab]) -> Reason {
  match reason {
    :too_late(slab) => :too_late(numbers[slab])
    :canceled(slab) => :canceled(numbers[slab])
    :too_steep(violation) =>
      :too_steep(Violation { from: numbers[violation.from], to: numbers[violation.to] })
    :overruled(_) | :withdrawn(_) => reason
  }
}
