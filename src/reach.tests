import random { Rng }
import ./conflicts
import ./order
import ./models { first_slabs, position, random_rule }

// Slab 99 has started.
fn queue_for(waiting: [Slab], rules: [Rule], is_left_out: [Bool]) -> List<Slab> {
  present = first_slabs(rules.size).filter(at => not is_left_out[at]).map(at => rules[at])
  is_kept = conflicts.settle(present)
  kept = first_slabs(present.size).filter(at => is_kept[at]).map(at => present[at])
  [Slab(99)].list() + (order.arrange(waiting, kept) else panic("kept rules have an order"))
}

// Most are about nearby slabs, and the rest span many.
fn mixed_rule(edit rng: Rng, waiting: [Slab]) -> Rule {
  from = rng.below(waiting.size - 3)
  to = rng.between(from + 3, waiting.size - 1)
  match rng.below(12) {
    0 => random_rule(edit rng, waiting)
    1..=2 => :before(waiting[from], waiting[to])
    3..=4 => :together(waiting[from..to + 1].filter(slab => slab == waiting[to] or rng.chance(0.9)))
    else => {
      rule = random_rule(edit rng, waiting[from..from + 4])
      if rule is :next(_) and from > 2 { :before(waiting[from + 1], waiting[from]) } else { rule }
    }
  }
}

test "rules that don't bear on two slabs never decide whether they're neighbors" (seed: u64) {
  var rng = random.new(seed), waiting = first_slabs(20)
  rng.shuffle(edit waiting)
  for _ in 0..10 {
    rules = List.filled_by(rng.between(1, 12), _ => mixed_rule(edit rng, waiting))
    reach = Reach(99, waiting, rules)
    is_dropped = rules.map(_ => rng.chance(0.15))
    is_left_out = is_dropped.map(is_out => is_out or rng.chance(0.2))
    queue = queue_for(waiting, rules, is_left_out)
    for other in [queue, queue_for(waiting, rules, is_dropped)] {
      for at in 1..other.size {
        (from, to) = (other[at - 1], other[at])
        bears = reach.bearing_on(from, to, is_dropped)
        near =
          queue_for(waiting, rules, List.filled_by(rules.size, i => is_left_out[i] or not bears[i]))
        expect (position(near, to) == position(near, from) + 1)
          == (position(queue, to) == position(queue, from) + 1)
      }
    }
  }
}

test "a rule that spans a group without disturbing it doesn't bear on it" {
  slabs = first_slabs(8)
  spanning = each(
    Rule.before(0, 7),
    Rule.before(3, 7),
    Rule.before(7, 0),
    Rule.together([0, 7]),
    Rule.together(slabs),
    Rule.next([7]),
  )
  reach = Reach(99, slabs, [:before(1, 0), :before(4, 3), :before(7, 6), spanning])
  expect reach.bearing_on(4, 3, [false; 4]) == [false, true, false, false]
}

// This is the example above `bearing_on`, with A to H as 0 to 7.
test "a true put only bears on two slabs if another rule could make it pull one of them" {
  slabs = first_slabs(8)
  none_left_out = [false; 3]

  apart: List<Rule> = [:before(3, 2), :before(5, 0), :before(3, 7)]
  expect order.arrange(slabs, apart) == [5, 0, 1, 3, 2, 4, 6, 7]
  expect Reach(none, slabs, apart).bearing_on(3, 2, none_left_out) == [true, false, false]

  tied: List<Rule> = [:before(3, 2), :before(5, 0), :before(3, 5)]
  expect order.arrange(slabs, tied) == [3, 5, 0, 1, 2, 4, 6, 7]
  expect Reach(none, slabs, tied).bearing_on(3, 2, none_left_out) == [true, true, true]
}
