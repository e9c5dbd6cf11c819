const five: List<Slab> = [0, 1, 2, 3, 4]

test "with no rules, the order is the original one" {
  expect arrange(five, []) == five and arrange([], []) == []
}

test "a slab is brought forward to just before the one that it has to precede" {
  expect arrange(five, [:before(4, 1)]) == [0, 4, 1, 2, 3]
  expect arrange(five, [:before(4, 1), :before(3, 1)]) == [0, 3, 4, 1, 2]
  expect arrange(five, [:before(1, 4)]) == five
}

test "a cycle has no order" {
  expect arrange(five, [:before(0, 1), :before(1, 2), :before(2, 0)]) is none
}
