import random
import ./models { every_order, first_slabs, obeys, random_rule }

test "the last rule of a cycle loses to all the others in it" {
  rules: List<Rule> = [:before(0, 1), :before(3, 4), :before(1, 2), :before(2, 0)]
  expect settle(rules) == [true, true, true, false]
  expect rivals(rules[3], rules[..3]) == [0, 2]
}

test "a rule that lost can't knock out another" {
  rules: List<Rule> = [:before(0, 1), :together([1, 2]), :before(2, 0), :before(0, 2)]
  expect settle(rules) == [true, true, false, true]
}

test "no rules need no settling" { expect settle([]) == [] }

test "settling and blaming agree with trying every order" (seed: u64) {
  var rng = random.new(seed)
  slabs = first_slabs(5)
  orders = every_order(slabs)
  rules = List.filled_by(rng.below(12), _ => random_rule(edit rng, slabs))
  verdicts = settle(rules)
  expect verdicts.size == rules.size

  var kept = List<Rule>()
  for at, rule in rules {
    expect verdicts[at] == can_obey(orders, kept + [rule])
    if verdicts[at] {
      kept.push(rule)
      continue
    }

    blamed = rivals(rule, kept).map(position => kept[position])
    expect not can_obey(orders, blamed + [rule])
    for spared in 0..blamed.size {
      expect can_obey(orders, blamed[..spared] + blamed[spared + 1..] + [rule])
    }
  }
}

// If each loss cost a search of every kept rule, this would run out of time.
test "requests about different slabs are settled as they would be alone" (seed: u64) {
  var rng = random.new(seed), rules = List<Rule>(), expected = List<Bool>()
  for group in 0..1500 {
    slabs = first_slabs(4).map(slab => Slab(4 * group + slab))
    alone =
      List.filled_by(6, _ => random_rule(edit rng, slabs)).filter(rule => rule is not :next(_))
    rules.extend(alone)
    expected.extend(settle(alone))
  }

  expect settle(rules) == expected
}

fn can_obey(orders: [List<Slab>], rules: [Rule]) -> Bool {
  orders.any(candidate => rules.all(rule => obeys(candidate, rule)))
}

test "a referee settles each subset as it would be settled alone" (seed: u64) {
  var rng = random.new(seed)
  slabs = first_slabs(7)
  rules = List.filled_by(rng.below(20), _ => random_rule(edit rng, slabs))
  var referee = Referee(rules)
  for _ in 0..10 {
    is_left_out = rules.map(_ => rng.chance(0.2))
    ruling = referee.settle(slabs, is_left_out)
    present = List.filled_by(rules.size, at => at).filter(at => not is_left_out[at])
    expect present.map(at => ruling.is_kept[at]) == settle(present.map(at => rules[at]))
    kept = present.filter(at => ruling.is_kept[at])
    expect ruling.is_kept.count(is_kept => is_kept) == kept.size
    expect order.arrange(slabs, kept.map(at => rules[at])) == ruling.order
  }
}
