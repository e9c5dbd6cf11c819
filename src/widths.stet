// Chooses which requests to drop so that the merge has no avoidable width violation. It follows
// the rules in NOTES.md from the top down: the two choices, and then the steps that both take.
import ./conflicts { Referee }
import ./order { Rule }
import ./plant { Plant, Slab, Violation }
import ./reach { Reach }

// What one request still asks of the waiting slabs. It's new if it isn't forced, and the mill
// hadn't heard of it at its latest start.
pub data Demand { rule: Rule, is_forced: Bool, is_new: Bool }

pub type Fate =
  | kept
  | overruled
  | too_steep(Violation)  // The first avoidable violation that bringing it back would give.

// The part of the queue that's still to be decided. `waiting` is in the original order.
pub data Ahead { site: read Plant, last_started: Slab?, waiting: [Slab] }

// What becomes of each demand, where each outranks those after it.
pub fn settle(ahead: Ahead, demands: [Demand]) -> List<Fate> {
  claim result.size == demands.size
  claim every at, fate in result {
    if fate is :too_steep(_) { ahead.site.limits.is_enforced and not demands[at].is_forced }
  }

  if not ahead.site.limits.is_enforced { return fates_by_rank(demands) }

  usual = usual_choice(ahead, demands)
  if second_choice(ahead, demands, usual) is some(second) { second.fates } else { usual.fates }
}

// What becomes of each demand, and the violations that are left.
data Choice { fates: List<Fate>, violations: List<Violation> }

// All that sets the two choices apart.
data Terms {
  first_drops: List<Bool>,  // For each demand, whether the choice begins with it dropped.
  avoidable: Avoidable,
  droppable: Droppable,
}

// A violation is always avoidable if the kept forced demands alone wouldn't give it.
type Avoidable = as_usual | also_any_but(Set<Violation>)
type Droppable = any_unforced | only_new

// It treats new and old demands alike.
fn usual_choice(ahead: Ahead, demands: [Demand]) -> Choice {
  claim no_forced_is_too_steep(result.fates, demands)

  first_drops = List.filled(demands.size, false)
  choose(ahead, demands, Terms { first_drops, avoidable: :as_usual, droppable: :any_unforced })
}

// Once slabs have started out of order, it can take the old demands to keep the rest of the queue
// safe. So a violation that the usual choice leaves may still be the fault of the new ones. Returns
// none if it leaves no such violation.
fn second_choice(ahead: Ahead, demands: [Demand], usual: Choice) -> Choice? {
  claim if result is some(second) { no_forced_is_too_steep(second.fates, demands) }

  if usual.violations.is_empty() or not demands.any(demand => demand.is_new) { return none }

  older = indexes(demands).filter(at => not demands[at].is_new)
  without_new = usual_choice(ahead, older.map(at => demands[at]))
  tolerated = Set.of(without_new.violations)
  if usual.violations.all(violation => tolerated.has(violation)) { return none }

  var first_drops = List.filled(demands.size, false)
  for i, at in older { first_drops[at] = without_new.fates[i] is :too_steep(_) }
  terms = Terms { first_drops, avoidable: :also_any_but(tolerated), droppable: :only_new }
  choose(ahead, demands, terms)
}

// Drops demands until no avoidable violation is left, and then brings back those that are safe.
fn choose(ahead: Ahead, demands: [Demand], take terms: Terms) -> Choice {
  proved require spares_the_forced(terms.first_drops, demands)
  claim no_forced_is_too_steep(result.fates, demands)

  // Most merges have nothing to drop or bring back, and a search is slow to set up.
  var trial = first_trial(ahead, demands, terms.first_drops)
  if trial.violations.is_empty() and not trial.is_dropped.has(true) { return trial.choice(Map()) }

  var search = Search(ahead, demands, terms)
  while search.avoidable(trial).first() is some(violation) {
    trial = search.drop_one(trial, violation) else search.drop_several(trial, violation)
  }

  search.bring_back(trial)
}

type Search { ahead: Ahead, demands: [Demand], terms: Terms, reach: Reach, referee: Referee }

fn Search.new(ahead: Ahead, demands: [Demand], take terms: Terms) -> Search {
  rules = rules_of(demands)
  reach = Reach(ahead.last_started, ahead.waiting, rules)
  Search { ahead, demands, terms, reach, referee: Referee(rules) }
}

// A drop can let a forced demand come back, so what's avoidable differs from trial to trial.
fn Search.avoidable(self, trial: Trial) -> List<Violation> {
  if trial.violations.is_empty() { return [] }
  forced =
    Set.of(@ahead.violations_of(@demands, at => trial.is_kept[at] and @demands[at].is_forced))
  trial.violations.filter(violation => match @terms.avoidable {
    :as_usual => not forced.has(violation)
    :also_any_but(tolerated) => not forced.has(violation) or not tolerated.has(violation)
  })
}

// The demands that could be dropped to end the violation, oldest first. Some of them may be
// overruled for now.
fn Search.droppable(self, trial: Trial, violation: Violation) -> List<Int> {
  claim every at in result { 0 <= at < @demands.size and not @demands[at].is_forced }

  bears_on_it = @reach.bearing_on(violation.from, violation.to, trial.is_dropped)
  indexes(@demands)
    .filter(at => bears_on_it[at] and not @demands[at].is_forced and not trial.is_dropped[at])
    .filter(at => @terms.droppable is :any_unforced or @demands[at].is_new)
    .reversed()
}

// Of the drops that would each end the violation, takes the oldest that leaves the fewest. Returns
// none if no one drop ends it.
fn Search.drop_one(edit self, now: Trial, violation: Violation) -> Trial? {
  proved require spares_the_forced(now.is_dropped, @demands)
  claim if result is some(chosen) { spares_the_forced(chosen.is_dropped, @demands) }

  var best: Trial? = none
  for at in @droppable(now, violation) {
    if not now.is_kept[at] { continue }
    trial = @dropping(now, at)
    if trial.violations.has(violation) { continue }
    if best is some(older) and older.violations.size <= trial.violations.size { continue }

    best = trial
  }

  best
}

// Drops the oldest demands until the violation isn't avoidable, as it can't be once none is left to
// drop. Then it takes back those that made no difference.
fn Search.drop_several(edit self, take trial: Trial, violation: Violation) -> Trial {
  proved require spares_the_forced(trial.is_dropped, @demands)
  claim spares_the_forced(result.is_dropped, @demands)

  var suspects = List<Int>()
  for at in @droppable(trial, violation) {
    suspects.push(at)
    trial = @dropping(trial, at)
    if not @avoidable(trial).has(violation) { break }
  }

  for at in reverse suspects {
    restored = @restoring(trial, at)
    if not @avoidable(restored).has(violation) { trial = restored }
  }

  trial
}

// Brings back each demand that's safe, newest first. That can make another one safe, or change its
// reason, so the reasons come from a round in which none came back.
fn Search.bring_back(edit self, take trial: Trial) -> Choice {
  proved require spares_the_forced(trial.is_dropped, @demands)
  claim no_forced_is_too_steep(result.fates, @demands)

  loop {
    dropped = indexes(@demands).filter(at => trial.is_dropped[at])
    var reasons = Map<Int, Violation>()
    for at in dropped {
      restored = @restoring(trial, at)
      match @avoidable(restored).first() {
        some(violation) => reasons[at] = violation
        none => trial = restored
      }
    }

    if reasons.size == dropped.size { return trial.choice(reasons) }
  }
}

// The merge as it would be if the dropped demands had never been made.
type Trial { is_dropped: List<Bool>, is_kept: List<Bool>, violations: List<Violation> }
  claim @is_kept.size == @is_dropped.size

// The later trials come from a referee, which is only quicker when there are many.
fn first_trial(ahead: Ahead, demands: [Demand], is_dropped: [Bool]) -> Trial {
  proved require is_dropped.size == demands.size
  claim result.is_dropped == is_dropped

  present = indexes(demands).filter(at => not is_dropped[at])
  var is_kept = List.filled(demands.size, false)
  for i, has_won in conflicts.settle(present.map(at => demands[at].rule)) {
    is_kept[present[i]] = has_won
  }

  Trial { is_dropped, violations: ahead.violations_of(demands, at => is_kept[at]), is_kept }
}

fn Search.dropping(edit self, trial: Trial, at: Int) -> Trial {
  proved require spares_the_forced(trial.is_dropped, @demands)
  proved require 0 <= at < @demands.size and not @demands[at].is_forced
  claim spares_the_forced(result.is_dropped, @demands)

  var is_dropped = copy trial.is_dropped
  is_dropped[at] = true
  @trial(is_dropped)
}

fn Search.restoring(edit self, trial: Trial, at: Int) -> Trial {
  proved require spares_the_forced(trial.is_dropped, @demands)
  claim spares_the_forced(result.is_dropped, @demands)

  var is_dropped = copy trial.is_dropped
  is_dropped[at] = false
  @trial(is_dropped)
}

fn Search.trial(edit self, take is_dropped: List<Bool>) -> Trial {
  claim result.is_dropped == old is_dropped

  ruling = @referee.settle(@ahead.waiting, is_dropped)
  Trial { is_dropped, is_kept: ruling.is_kept, violations: @ahead.violations(ruling.order) }
}

// `reasons` has one for each demand that's dropped.
fn Trial.choice(self, reasons: Map<Int, Violation>) -> Choice {
  fates = List.filled_by(@is_kept.size, at => match reasons.get(at) {
    some(violation) => Fate.too_steep(violation)
    none => by_rank(@is_kept[at])
  })

  Choice { fates, violations: @violations }
}

fn fates_by_rank(demands: [Demand]) -> List<Fate> {
  conflicts.settle(rules_of(demands)).map(is_kept => by_rank(is_kept))
}

fn by_rank(is_kept: Bool) -> Fate {
  if is_kept { :kept } else { :overruled }
}

// The violations that would follow from rolling the waiting slabs in this order.
fn Ahead.violations(self, take queue: List<Slab>) -> List<Violation> {
  if @last_started is some(slab) { queue.insert(0, slab) }
  @site.find_violations(queue).map(found => found.violation)
}

fn Ahead.violations_of(self, demands: [Demand], is_chosen: fn(Int) -> Bool) -> List<Violation> {
  rules = indexes(demands).filter(is_chosen).map(at => demands[at].rule)
  @violations(order.arrange(@waiting, rules) else panic("kept rules have an order"))
}

fn indexes(demands: [Demand]) -> List<Int> { List.filled_by(demands.size, at => at) }

fn rules_of(demands: [Demand]) -> List<Rule> { demands.map(demand => demand.rule) }

spec fn spares_the_forced(is_dropped: [Bool], demands: [Demand]) -> Bool {
  is_dropped.size == demands.size
    and every at, demand in demands { not (demand.is_forced and is_dropped[at]) }
}

spec fn no_forced_is_too_steep(fates: [Fate], demands: [Demand]) -> Bool {
  fates.size == demands.size and every at, fate in fates {
    if fate is :too_steep(_) { not demands[at].is_forced }
  }
}
