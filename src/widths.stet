// Chooses which requests to drop so that the merge has no avoidable width violation.
import ./conflicts { Referee }
import ./order { Rule }
import ./plant { Neighbors, Plant, Slab }
import ./reach { Reach }

// What one request still asks of the waiting slabs. It's new if it isn't forced, and the mill
// hadn't heard of it at its latest start.
pub data Demand { rule: Rule, is_forced: Bool, is_new: Bool }

pub type Fate =
  | kept
  | overruled
  | too_steep(Neighbors)  // The first avoidable violation that bringing it back would give.

// The part of the queue that's still to be decided. `waiting` is in the original order.
pub data Ahead { site: read Plant, last_started: Slab?, waiting: [Slab] }

// What becomes of each demand, where each outranks those after it.
pub fn settle(ahead: Ahead, demands: [Demand]) -> List<Fate> {
  claim result.size == demands.size
  claim every at, fate in result {
    if fate is :too_steep(_) { ahead.site.limits.is_enforced and not demands[at].is_forced }
  }

  if not ahead.site.limits.is_enforced {
    return conflicts.settle(rules_of(demands)).map(is_kept => by_rank(is_kept))
  }

  usual = choose(ahead, demands)
  if usual.violations.is_empty() or not demands.any(demand => demand.is_new) { return usual.fates }

  // Once slabs have started out of order, it can take the old demands to keep the rest of the queue
  // safe. So a violation that isn't avoidable as usual may still be the fault of the new ones.
  old_positions = List.filled_by(demands.size, at => at).filter(at => not demands[at].is_new)
  without_new = choose(ahead, old_positions.map(at => demands[at]))
  tolerated = Set.of(without_new.violations)
  if usual.violations.all(violation => tolerated.has(violation)) { return usual.fates }

  var is_dropped = List.filled(demands.size, false)
  for i, at in old_positions { is_dropped[at] = without_new.fates[i] is :too_steep(_) }
  var search = Search(ahead, demands, tolerated)
  search.choose_from(search.trial(is_dropped)).fates
}

// What becomes of each demand, and the violations that are left.
data Choice { fates: List<Fate>, violations: List<Neighbors> }

spec fn spares_the_forced(fates: [Fate], demands: [Demand]) -> Bool {
  fates.size == demands.size and every at, fate in fates {
    if fate is :too_steep(_) { not demands[at].is_forced }
  }
}

// The usual choice, which treats new and old demands alike.
fn choose(ahead: Ahead, demands: [Demand]) -> Choice {
  claim spares_the_forced(result.fates, demands)

  is_kept = conflicts.settle(rules_of(demands))
  violations = ahead.violations_of(demands, at => is_kept[at])
  if violations.is_empty() {
    return Choice { fates: is_kept.map(each => by_rank(each)), violations }
  }

  var search = Search(ahead, demands, none)
  search.choose_from(Trial { is_dropped: List.filled(demands.size, false), is_kept, violations })
}

fn rules_of(demands: [Demand]) -> List<Rule> { demands.map(demand => demand.rule) }

fn by_rank(is_kept: Bool) -> Fate {
  if is_kept { :kept } else { :overruled }
}

// The violations that would follow from rolling the waiting slabs in this order.
fn Ahead.violations(self, take queue: List<Slab>) -> List<Neighbors> {
  if @last_started is some(slab) { queue.insert(0, slab) }
  @site.width_violations(queue)
    .map(found => Neighbors { from: queue[found.position - 1], to: queue[found.position] })
}

fn Ahead.violations_of(self, demands: [Demand], is_chosen: fn(Int) -> Bool) -> List<Neighbors> {
  rules = List.filled_by(demands.size, at => at).filter(is_chosen).map(at => demands[at].rule)
  @violations(order.arrange(@waiting, rules) else panic("kept rules have an order"))
}

type Search {
  ahead: Ahead,
  demands: [Demand],
  reach: Reach,
  referee: Referee,

  // When choosing again, the violations that there would be without the new demands. Then any other
  // is avoidable too, and only new demands are dropped.
  tolerated: Set<Neighbors>?,
}

fn Search.new(ahead: Ahead, demands: [Demand], take tolerated: Set<Neighbors>?) -> Search {
  rules = rules_of(demands)
  reach = Reach(ahead.last_started, ahead.waiting, rules)
  Search { ahead, demands, reach, referee: Referee(rules), tolerated }
}

fn Search.choose_from(edit self, take trial: Trial) -> Choice {
  proved require trial.spares_the_forced(@demands)
  claim spares_the_forced(result.fates, @demands)

  while @avoidable(trial).first() is some(violation) {
    trial = @drop_one(trial, violation) else @drop_several(trial, violation)
  }

  @bring_back(trial)
}

// The merge as it would be if the dropped demands had never been made.
data Trial { is_dropped: List<Bool>, is_kept: List<Bool>, violations: List<Neighbors> }

spec fn Trial.spares_the_forced(self, demands: [Demand]) -> Bool {
  @is_dropped.size == demands.size
    and @is_kept.size == demands.size
    and every at, demand in demands { not (demand.is_forced and @is_dropped[at]) }
}

fn Trial.fates(self, reasons: Map<Int, Neighbors>) -> List<Fate> {
  List.filled_by(@is_kept.size, at => match reasons.get(at) {
    some(violation) => Fate.too_steep(violation)
    none => by_rank(@is_kept[at])
  })
}

// The same trial, but with the demand at `at` dropped, or brought back if it was dropped.
fn Search.toggle(edit self, trial: Trial, at: Int) -> Trial {
  proved require trial.spares_the_forced(@demands)
  proved require 0 <= at < @demands.size and not @demands[at].is_forced
  claim result.spares_the_forced(@demands)

  var is_dropped = copy trial.is_dropped
  is_dropped[at] = not is_dropped[at]
  @trial(is_dropped)
}

fn Search.trial(edit self, take is_dropped: List<Bool>) -> Trial {
  claim result.is_dropped == old is_dropped and result.is_kept.size == result.is_dropped.size

  ruling = @referee.settle(@ahead.waiting, is_dropped)
  Trial { is_dropped, is_kept: ruling.is_kept, violations: @ahead.violations(ruling.order) }
}

fn Search.positions(self) -> List<Int> { List.filled_by(@demands.size, at => at) }

// A drop can let a forced demand come back, so what's avoidable differs from trial to trial.
fn Search.avoidable(self, trial: Trial) -> List<Neighbors> {
  if trial.violations.is_empty() { return [] }
  unavoidable =
    Set.of(@ahead.violations_of(@demands, at => trial.is_kept[at] and @demands[at].is_forced))
  trial.violations.filter(
    violation => not unavoidable.has(violation)
      or (@tolerated is some(tolerated) and not tolerated.has(violation))
  )
}

// The demands that could be dropped to end the violation, oldest first. Some of them may be
// overruled for now.
fn Search.droppable(self, trial: Trial, violation: Neighbors) -> List<Int> {
  claim every at in result { 0 <= at < @demands.size and not @demands[at].is_forced }

  bears_on_it = @reach.bearing_on(violation, trial.is_dropped)
  @positions()
    .filter(at => bears_on_it[at] and not @demands[at].is_forced and not trial.is_dropped[at])
    .filter(at => @tolerated is none or @demands[at].is_new)
    .reversed()
}

// Returns none if no one drop ends the violation.
fn Search.drop_one(edit self, now: Trial, violation: Neighbors) -> Trial? {
  proved require now.spares_the_forced(@demands)
  claim if result is some(chosen) { chosen.spares_the_forced(@demands) }

  var best: Trial? = none
  for at in @droppable(now, violation) {
    if not now.is_kept[at] { continue }
    trial = @toggle(now, at)
    if trial.violations.has(violation) { continue }
    if best is some(older) and older.violations.size <= trial.violations.size { continue }

    best = trial
  }

  best
}

// Drops the oldest demands until the violation isn't avoidable, as it can't be once none is left to
// drop. Then it takes back those that made no difference.
fn Search.drop_several(edit self, take trial: Trial, violation: Neighbors) -> Trial {
  proved require trial.spares_the_forced(@demands)
  claim result.spares_the_forced(@demands)

  var suspects = List<Int>()
  for at in @droppable(trial, violation) {
    suspects.push(at)
    trial = @toggle(trial, at)
    if not @avoidable(trial).has(violation) { break }
  }

  for at in reverse suspects {
    spared = @toggle(trial, at)
    if not @avoidable(spared).has(violation) { trial = spared }
  }

  trial
}

// Brings back each demand that's safe, newest first. That can make another one safe, or change its
// reason, so the reasons come from a round in which none came back.
fn Search.bring_back(edit self, take trial: Trial) -> Choice {
  proved require trial.spares_the_forced(@demands)
  claim spares_the_forced(result.fates, @demands)

  loop {
    dropped = @positions().filter(at => trial.is_dropped[at])
    var reasons = Map<Int, Neighbors>()
    for at in dropped {
      restored = @toggle(trial, at)
      match @avoidable(restored).first() {
        some(violation) => reasons[at] = violation
        none => trial = restored
      }
    }

    if reasons.size == dropped.size {
      return Choice { fates: trial.fates(reasons), violations: trial.violations }
    }
  }
}
