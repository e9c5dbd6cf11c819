// Settles contradictions in a list of rules, where each rule outranks those after it.
import graph
import ./order { Rule }
import ./plant { Slab }

// For each rule, whether it's kept. A rule is kept if some order obeys both it and all the rules
// that were kept before it.
pub fn settle(rules: [Rule]) -> List<Bool> {
  claim result.size == rules.size

  var is_kept = List.filled(rules.size, true)
  for tangle in tangles(rules) {
    var kept = List<Rule>(), verdicts = List<Bool>()
    admit(tangle.map(at => rules[at]), edit kept, edit verdicts)
    for i, at in tangle { is_kept[at] = verdicts[i] }
  }

  is_kept
}

// Most rules contradict nothing, so this tries many at once, and only halves a run that fails.
fn admit(candidates: [Rule], edit kept: List<Rule>, edit verdicts: List<Bool>) {
  if is_possible(kept + candidates) {
    kept.extend(candidates)
    verdicts.grow_by(candidates.size, true)
  } else if candidates.size == 1 {
    verdicts.push(false)
  } else {
    half = candidates.size / 2
    admit(candidates[..half], edit kept, edit verdicts)
    admit(candidates[half..], edit kept, edit verdicts)
  }
}

// The positions of the rules in `kept` that `loser` lost to, in ascending order. Together they rule
// it out, and without any one of them the others don't.
pub fn rivals(loser: Rule, kept: [Rule]) -> List<Int> {
  tangle = tangles(kept + [loser]).first_where(each => each.has(kept.size))
    else panic("a loser is in a tangle")
  suspects = tangle[..tangle.size - 1]
  rivals_among(loser, suspects.map(at => kept[at])).map(i => suspects[i])
}

fn rivals_among(loser: Rule, kept: [Rule]) -> List<Int> {
  var found: List<Rule> = [loser], positions = List<Int>(), end = kept.size
  while is_possible(found) {
    // The shortest start of `kept` that completes the contradiction ends with a rule that it needs.
    end = List
      .filled_by(end, at => at)
      .partition_point(at => is_possible(copy found + kept[..at + 1]))
    found.push(kept[end])
    positions.push(end)
  }

  positions.reversed()
}

// Settles the same rules many times, with different ones left out. A set of rivals rules its loser
// out whenever they're all kept, so by remembering those it seldom has to search.
pub type Referee {
  rules: List<Rule>,
  defeats: List<List<List<Int>>>,  // For each rule, the sets of rivals that it has lost to.
}

// For each rule, whether it's kept, and the order that the kept ones give.
pub data Ruling { is_kept: List<Bool>, order: List<Slab> }

pub fn Referee.new(take rules: List<Rule>) -> Referee {
  Referee { defeats: List.filled(rules.size, List<List<Int>>()), rules }
}

// Keeps what `settle` would if it were only given the rules that aren't left out.
pub fn Referee.settle(edit self, slabs: [Slab], is_left_out: [Bool]) -> Ruling {
  claim result.is_kept.size == is_left_out.size

  loop {
    var is_kept = List<Bool>(), kept = List<Int>()
    for at, is_out in is_left_out {
      is_kept.push(not is_out and not @defeats[at].any(set => set.all(rival => is_kept[rival])))
      if is_kept[at] { kept.push(at) }
    }

    if order.arrange(slabs, kept.map(at => @rules[at])) is some(found) {
      return Ruling { is_kept, order: found }
    }

    @learn(kept)
  }
}

// Notes who loses to whom among these rules, which contradict each other.
fn Referee.learn(edit self, contenders: [Int]) {
  var winners = List<Int>()
  for i, has_won in settle(contenders.map(at => @rules[at])) {
    if has_won {
      winners.push(contenders[i])
      continue
    }

    blamed = rivals(@rules[contenders[i]], winners.map(at => @rules[at]))
    @defeats[contenders[i]].push(blamed.map(position => winners[position]))
  }
}

// A slab that no rule names can always go last.
fn is_possible(rules: [Rule]) -> Bool {
  order.arrange(named_slabs(rules).into_list().sorted(), rules) is not none
}

// Groups the rules that could contradict each other, and gives their positions in ascending order.
// Rules can only do that within a knot, so one that leads from one knot to another is left out.
fn tangles(rules: [Rule]) -> List<List<Int>> {
  knot_of = knots(rules)
  var groups = Map<Int, List<Int>>()
  for at, rule in rules {
    knot = match rule {
      :before(first, second) if knot_of[first] != knot_of[second] => continue
      :before(first, _) => knot_of[first]
      :together(batch) | :next(batch) => knot_of[batch[0]]
    }

    groups.get_or_insert(knot, []).push(at)
  }

  groups.values()
}

// Numbers each slab's knot: the slabs that it holds back and is held back by, directly or not.
// Whole knots can always be put in order, since no cycle runs through two of them.
fn knots(rules: [Rule]) -> Map<Slab, Int> {
  slabs = named_slabs(rules).into_list()
  var holds_back = List<(Slab, Slab)>()
  for rule in rules {
    match rule {
      :before(first, second) => holds_back.push((first, second))
      :together(batch) | :next(batch) => for slab in batch {
        holds_back.extend([(batch[0], slab), (slab, batch[0])])
      }
    }

    if rule is :next(batch) { holds_back.extend(slabs.map(slab => (batch[0], slab))) }
  }

  var knot_of = Map<Slab, Int>()
  for knot, members in graph.strongly_connected_components(slabs, holds_back) {
    for slab in members { knot_of[slab] = knot }
  }

  knot_of
}

fn named_slabs(rules: [Rule]) -> Set<Slab> {
  var named = Set<Slab>()
  for rule in rules {
    match rule {
      :before(first, second) => named.extend([first, second])
      :together(batch) | :next(batch) => named.extend(batch)
    }
  }

  named
}
