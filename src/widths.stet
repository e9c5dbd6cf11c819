// Chooses which requests to drop so that the merge has no avoidable width violation.
import ./conflicts
import ./order { Rule }
import ./plant { Neighbors, Plant, Slab }

// What one request still asks of the waiting slabs.
pub data Demand { rule: Rule, is_forced: Bool }

pub type Fate =
  | kept
  | overruled
  | too_steep(Neighbors)  // The first avoidable violation that bringing it back would give.

// The part of the queue that's still to be decided.
pub data Ahead { site: read Plant, last_started: Slab?, waiting: [Slab] }

// What becomes of each demand, where each outranks those after it.
pub fn settle(ahead: Ahead, demands: [Demand]) -> List<Fate> {
  if not ahead.site.limits.is_enforced {
    return conflicts.settle(demands.map(demand => demand.rule)).map(is_kept => by_rank(is_kept))
  }

  search = Search { ahead, demands }
  var trial = search.without([])
  while search.avoidable(trial).first() is some(violation) {
    trial = search.drop_one(trial, violation) else search.drop_several(trial, violation)
  }

  search.bring_back(trial)
}

fn by_rank(is_kept: Bool) -> Fate {
  if is_kept { :kept } else { :overruled }
}

// The violations that would follow from rolling the waiting slabs by these rules.
fn Ahead.violations(self, rules: [Rule]) -> List<Neighbors> {
  var queue = order.arrange(@waiting, rules) else panic("the kept rules contradict each other")
  if @last_started is some(slab) { queue.insert(0, slab) }
  @site.width_violations(queue)
    .map(found => Neighbors { from: queue[found.position - 1], to: queue[found.position] })
}

type Search { ahead: Ahead, demands: [Demand] }

// The merge as it would be if the demands at the positions in `dropped` had never been made.
data Trial { dropped: List<Int>, is_kept: List<Bool>, violations: List<Neighbors> }

fn Trial.fates(self, reasons: Map<Int, Neighbors>) -> List<Fate> {
  List.filled_by(@is_kept.size, at => match reasons.get(at) {
    some(violation) => Fate.too_steep(violation)
    none => by_rank(@is_kept[at])
  })
}

fn Search.without(self, dropped: [Int]) -> Trial {
  left = @positions().filter(at => not dropped.has(at))
  var is_kept = List.filled(@demands.size, false)
  for i, verdict in conflicts.settle(left.map(at => @demands[at].rule)) {
    is_kept[left[i]] = verdict
  }

  rules = left.filter(at => is_kept[at]).map(at => @demands[at].rule)
  Trial { dropped: dropped.sorted(), is_kept, violations: @ahead.violations(rules) }
}

fn Search.positions(self) -> List<Int> { List.filled_by(@demands.size, at => at) }

// A drop can let a forced demand come back, so what's avoidable differs from trial to trial.
fn Search.avoidable(self, trial: Trial) -> List<Neighbors> {
  if trial.violations.is_empty() { return [] }
  forced = @positions().filter(at => trial.is_kept[at] and @demands[at].is_forced)
  unavoidable = Set.of(@ahead.violations(forced.map(at => @demands[at].rule)))
  trial.violations.filter(violation => not unavoidable.has(violation))
}

// The demands that could be dropped next, oldest first. Some of them may be overruled for now.
fn Search.droppable(self, trial: Trial) -> List<Int> {
  @positions().filter(at => not @demands[at].is_forced and not trial.dropped.has(at)).reversed()
}

// Returns none if no one drop ends the violation.
fn Search.drop_one(self, now: Trial, violation: Neighbors) -> Trial? {
  var best: Trial? = none
  for at in @droppable(now) {
    if not now.is_kept[at] { continue }
    trial = @with_drop(now, at)
    if trial.violations.has(violation) { continue }
    if best is some(older) and older.violations.size <= trial.violations.size { continue }
    best = trial
  }

  best
}

// Drops the oldest demands until the violation isn't avoidable, as it can't be once only forced
// ones are left. Then it takes back those that made no difference.
fn Search.drop_several(self, now: Trial, violation: Neighbors) -> Trial {
  var trial = copy now, suspects = List<Int>()
  for at in @droppable(now) {
    suspects.push(at)
    trial = @with_drop(trial, at)
    if not @avoidable(trial).has(violation) { break }
  }

  for at in reverse suspects {
    spared = @with_back(trial, at)
    if not @avoidable(spared).has(violation) { trial = spared }
  }

  trial
}

fn Search.with_drop(self, trial: Trial, leaving: Int) -> Trial {
  @without(copy trial.dropped + [leaving])
}

fn Search.with_back(self, trial: Trial, returning: Int) -> Trial {
  @without(trial.dropped.filter(at => at != returning))
}

// Brings back each demand that's safe, newest first. That can make another one safe, or change its
// reason, so the reasons come from a round in which none came back.
fn Search.bring_back(self, take trial: Trial) -> List<Fate> {
  loop {
    dropped = copy trial.dropped
    var reasons = Map<Int, Neighbors>()
    for at in dropped {
      restored = @with_back(trial, at)
      match @avoidable(restored).first() {
        some(violation) => reasons[at] = violation
        none => trial = restored
      }
    }

    if trial.dropped == dropped { return trial.fates(reasons) }
  }
}
