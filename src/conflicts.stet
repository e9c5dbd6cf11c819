// Settles contradictions in a list of rules, where each rule outranks those after it.
import ./order { Rule }
import ./plant { Slab }

// For each rule, whether it's kept. A rule is kept if some order obeys both it and all the rules
// that were kept before it.
pub fn settle(rules: [Rule]) -> List<Bool> {
  var kept = List<Rule>(), verdicts = List<Bool>()
  admit(rules, edit kept, edit verdicts)
  verdicts
}

// Most rules contradict nothing, so this tries many at once, and only halves a run that fails.
fn admit(candidates: [Rule], edit kept: List<Rule>, edit verdicts: List<Bool>) {
  if is_possible(kept + candidates) {
    kept.extend(candidates)
    verdicts.grow_by(candidates.size, true)
  } else if candidates.size == 1 {
    verdicts.push(false)
  } else {
    half = candidates.size / 2
    admit(candidates[..half], edit kept, edit verdicts)
    admit(candidates[half..], edit kept, edit verdicts)
  }
}

// The positions of the rules in `kept` that `loser` lost to, in ascending order. Together they rule
// it out, and without any one of them the others don't.
pub fn rivals(loser: Rule, kept: [Rule]) -> List<Int> {
  var found: List<Rule> = [loser], positions = List<Int>(), end = kept.size
  while is_possible(found) {
    // The shortest start of `kept` that completes the contradiction ends with a rule that it needs.
    end = List
      .filled_by(end, at => at)
      .partition_point(at => is_possible(copy found + kept[..at + 1]))
    found.push(kept[end])
    positions.push(end)
  }

  positions.reversed()
}

fn is_possible(rules: [Rule]) -> Bool {
  // A slab that no rule names can always go last.
  var named = Set<Slab>()
  for rule in rules {
    match rule {
      :before(first, second) => named.extend([first, second])
      :together(batch) | :next(batch) => named.extend(batch)
    }
  }

  order.arrange(named.into_list().sorted(), rules) is not none
}
