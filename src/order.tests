import random
import ./models { every_order, first_slabs, obeys, position, random_rule, with_neighbors_put_back }

const five: List<Slab> = [0, 1, 2, 3, 4]

test "with no rules, the order is the original one" {
  expect arrange(five, []) == five and arrange([], []) == []
}

test "a slab is brought forward to just before the one that it has to precede" {
  expect arrange(five, [:before(4, 1)]) == [0, 4, 1, 2, 3]
  expect arrange(five, [:before(4, 1), :before(3, 1)]) == [0, 3, 4, 1, 2]
  expect arrange(five, [:before(1, 4)]) == five
}

test "a cycle has no order" {
  expect arrange(five, [:before(0, 1), :before(1, 2), :before(2, 0)]) is none
}

test "a batch gathers where its earliest slab was" {
  expect arrange(five, [:together([4, 1])]) == [0, 1, 4, 2, 3]
}

test "a batch moves as one, and can be ordered inside" {
  expect arrange(five, [:together([2, 4]), :before(4, 0)]) == [2, 4, 0, 1, 3]
  expect arrange(five, [:together([2, 4]), :before(4, 2)]) == [0, 1, 4, 2, 3]
}

test "nothing can be put inside a batch" {
  expect arrange(five, [:together([0, 2]), :before(0, 1), :before(1, 2)]) is none
}

test "batches may overlap, as far as a line allows" {
  expect arrange(five, [:together([0, 4]), :together([0, 2])]) == [2, 0, 4, 1, 3]
  expect arrange(five, [:together([0, 4]), :together([0, 2]), :together([0, 1])]) is none
}

test "the rest of a batch that's being rolled goes first" {
  expect arrange(five, [:next([4, 2])]) == [2, 4, 0, 1, 3]
  expect arrange(five, [:next([4, 2]), :before(0, 4)]) is none
}

test "an order is found whenever trying them all finds one" (seed: u64) {
  var rng = random.new(seed), rules = List<Rule>()
  slabs = first_slabs(6)
  var valid = every_order(slabs)
  for _ in 0..12 {
    rule = random_rule(edit rng, slabs)
    found = arrange(slabs, rules + [rule])
    remaining = valid.filter(order => obeys(order, rule))
    expect valid.filter(order => rule.holds_in(order)) == remaining
    expect (found is none) == remaining.is_empty()
    if found is some(order) {
      expect remaining.has(order)
      rules.push(rule)
      valid = remaining
    }
  }
}

test "rules that are read off a long order can always be arranged" (seed: u64) {
  var rng = random.new(seed), hidden = first_slabs(30), rules = List<Rule>()
  rng.shuffle(edit hidden)
  for _ in 0..rng.below(40) {
    from = rng.below(29)
    to = rng.between(from + 1, min(from + 8, 29))
    rules.push(
      if rng.chance(0.3) {
        :before(hidden[from], hidden[to])
      } else {
        :together(hidden[from..to + 1].sorted())
      }
    )
  }

  order = arrange(first_slabs(30), rules) else panic("no order was found")
  expect order.sorted() == first_slabs(30) and rules.all(rule => obeys(order, rule))
}

// If the work grew with the square of the chain's length, this would run out of time.
test "a long chain of overlapping batches is arranged, in whatever order they come" (seed: u64) {
  var rng = random.new(seed), hidden = first_slabs(4000), rules = List<Rule>()
  rng.shuffle(edit hidden)
  longest = rng.between(2, 6)
  for from in 0..hidden.size - 1 {
    rules.push(:together(hidden[from..].first_items(Size(rng.between(2, longest))).sorted()))
  }

  rng.shuffle(edit rules)
  order = arrange(hidden.sorted(), rules) else panic("no order was found")
  expect order.sorted() == hidden.sorted()
  positions = Map.of_pairs(List.filled_by(order.size, at => (order[at], at)))
  for rule in rules {
    :together(batch) = rule else panic("every rule is a batch")
    run = batch.map(slab => positions[slab]).sorted()
    expect run.last() == run[0] + batch.size - 1
  }
}

test "slabs that are brought forward together keep their order" {
  expect arrange(five, [:before(3, 0), :before(4, 0), :before(1, 4)]) == [1, 3, 4, 0, 2]
}

test "slabs leave their original order only where a rule makes them" (seed: u64) {
  var rng = random.new(seed), rules = List<Rule>()
  slabs = first_slabs(12)
  for count in 0..24 {
    rule = random_rule(edit rng, slabs)
    if count < 16 and rule is not :before(_, _) { continue }  // Early batches leave few choices.
    order = arrange(slabs, rules + [rule]) else continue
    rules.push(rule)
    for tidier in with_neighbors_put_back(order, 0) {
      expect rules.any(kept => not obeys(tidier, kept))
    }

    for at, slab in order {
      has_overtaken = order[at..].any(later => later < slab)
      if has_overtaken { expect rules.any(kept => can_bring_forward(kept, slab)) }
    }
  }
}

fn can_bring_forward(rule: Rule, slab: Slab) -> Bool {
  match rule {
    :before(first, _) => slab == first
    :together(batch) | :next(batch) => batch.has(slab)
  }
}

test "rules that the original order obeys move nothing" (seed: u64) {
  var rng = random.new(seed)
  slabs = first_slabs(7)
  rules = List.filled_by(rng.below(80), _ => random_rule(edit rng, slabs))
  expect arrange(slabs, rules.filter(rule => obeys(slabs, rule))) == slabs
}

// Batches that partly overlap are left to the tests above, since their ends choose their direction.
test "each slab in turn goes as early as the rules allow" (seed: u64) {
  var rng = random.new(seed), rules = List<Rule>()
  slabs = first_slabs(6)
  var valid = earliest_first(slabs)
  for _ in 0..10 {
    rule = random_rule(edit rng, slabs)
    remaining = valid.filter(order => obeys(order, rule))
    if remaining.is_empty() or rules.any(kept => partly_overlap(kept, rule)) { continue }
    rules.push(rule)
    valid = remaining
    expect arrange(slabs, rules) == valid[0]
  }
}

fn partly_overlap(one: Rule, other: Rule) -> Bool {
  match (one, other) {
    (:together(a) | :next(a), :together(b) | :next(b)) =>
      0 < a.count(slab => b.has(slab)) < min(a.size, b.size)
    else => false
  }
}

test "every set of pairs among four slabs has each slab as early as it can be" {
  slabs = first_slabs(4)
  var rules = List<Rule>()
  for high in slabs {
    for low in slabs[..high] {
      match each(0..3) {
        1 => rules.push(:before(low, high))
        2 => rules.push(:before(high, low))
        else => {}
      }
    }
  }

  best = earliest_first(slabs).filter(order => rules.all(rule => obeys(order, rule)))
  expect arrange(slabs, rules) == best.first()
}

// Every order, by how early it has the first slab, and then the second, and so on.
fn earliest_first(slabs: [Slab]) -> List<List<Slab>> {
  every_order(slabs).sorted_by(order => slabs.map(slab => position(order, slab)))
}
