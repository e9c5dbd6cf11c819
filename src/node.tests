import ./models { level_plant }
import ./shifts { pull }

test "a planner's offline edit gives way to what the mill has started" {
  var mill = recover(0, level_plant(4), 2, []), ann = recover(1, level_plant(4), 2, [])
  _ = ann.submit(:before(3, 0))
  _ = ann.submit(:before(2, 1))
  expect ann.current_plan().queue == [3, 0, 2, 1]
  expect mill.start_next() is not none

  expect pull(edit ann, mill).size == 1 and pull(edit mill, ann).size == 2
  expect ann.current_plan().queue == [0, 2, 1, 3]
  expect ann.known == mill.known
}

test "news travels through a third node" {
  var mill = recover(0, level_plant(2), 3, [])
  var ann = recover(1, level_plant(2), 3, [])
  var bob = recover(2, level_plant(2), 3, [])
  fact = ann.submit(:cancel(0))
  expect pull(edit bob, ann) == [fact] and pull(edit mill, bob) == [fact]
  expect mill.current_plan().queue == [1]
}

test "a repeated answer saves nothing, and a node with no news stays silent" {
  var mill = recover(0, level_plant(2), 2, []), ann = recover(1, level_plant(2), 2, [])
  answer = Message.tell([ann.submit(:cancel(0))])
  expect mill.receive(answer).to_save.size == 1
  expect mill.receive(answer) == Response {}
  expect mill.receive(mill.question()) == Response {}
}

test "a node is the same after recovering from its journal" {
  var mill = recover(0, level_plant(3), 2, []), ann = recover(1, level_plant(3), 2, [])
  _ = mill.start_next()
  journal = [ann.submit(:cancel(1))].list() + pull(edit ann, mill)
  expect recover(1, level_plant(3), 2, journal) == ann
}

test "the mill stops when nothing is waiting" {
  var mill = recover(0, level_plant(2), 1, [])
  _ = mill.submit(:cancel(0))
  expect mill.start_next() is :started(start) and start.slab == 1
  expect mill.start_next() is none
}

test "a node only withdraws an edit of its own that still stands, and a refusal uses no number" {
  var mill = recover(0, level_plant(2), 2, []), ann = recover(1, level_plant(2), 2, [])
  for _ in 0..3 { _ = mill.submit(:cancel(0)) }
  _ = pull(edit ann, mill)
  _ = ann.submit(:cancel(1))
  _ = ann.submit(:withdraw(1))

  was = copy ann
  number = each(Int.min_value(), 0, 1, 2, 3, Int.max_value())
  expect ann.submit(:withdraw(number)) fails NothingToWithdraw { .. }
  expect ann == was
}
