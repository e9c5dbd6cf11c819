// Finds an order for the waiting slabs that obeys a list of rules, if there is one.
//
// Batches that share slabs form a block, which is rolled back to back. Blocks can go in any order,
// but overlapping batches fix the order within one, apart from its direction. So the search never
// has to go back: it orders the blocks, and then solves each one separately.
import graph { UnionFind }
import ./meaning { is_unbroken, precedes }
import ./overlaps
import ./plant { Slab }

// A rule names only slabs that are waiting, and none of them twice.
pub type Rule =
  | before(Slab, Slab)  // The first is rolled earlier than the second, but maybe not just before.
  | together(Batch)     // They're rolled back to back, in any order.
  | next(Batch)         // They're rolled ahead of all the others, in any order.

pub type Batch = List<Slab> where it.size > 0

pub spec fn Rule.is_obeyed_by(self, order: [Slab]) -> Bool {
  match self {
    :before(first, second) => precedes(order, first, second)
    :together(batch) => is_unbroken(order, batch)
    :next(batch) => every j in 0..order.size {
      every i in 0..j {
        if batch.has(order[j]) { batch.has(order[i]) }
      }
    }
  }
}

pub fn Rule.holds_in(self, order: [Slab]) -> Bool {
  claim if result and order.all_distinct(slab => slab) { @is_obeyed_by(order) }

  match self {
    :before(first, second) => order.find(first) is some(at) and order[at + 1..].has(second)
    :together(batch) =>
      order.find_where(slab => batch.has(slab)) is some(at) and leads(batch, order[at..])
    :next(batch) => leads(batch, order)
  }
}

// Whether the rule can no longer be obeyed once `slab` is the next to start.
pub fn Rule.is_broken_by_starting(self, slab: Slab) -> Bool {
  match self {
    :before(_, second) => slab == second
    :together(_) => false
    :next(batch) => not batch.has(slab)
  }
}

fn leads(batch: [Slab], order: [Slab]) -> Bool {
  claim if result and order.all_distinct(slab => slab) {
    every at, slab in order { batch.has(slab) == (at < batch.size) }
  }

  front = order.first_items(batch.size)
  batch.all(slab => front.has(slab)) and front.all(slab => batch.has(slab))
}

// Returns none only if no order obeys all the rules. `slabs` is in the original order, and they
// leave that order only where a rule makes them.
pub fn arrange(slabs: [Slab], rules: [Rule]) -> List<Slab>? {
  lowest = slabs.min() else return []
  highest = slabs.max() else return []
  var item_of = List.filled(highest - lowest + 1, Item(0))
  for item, slab in slabs { item_of[slab - lowest] = item }

  var problem = Problem { slabs: slabs.list() }
  for rule in rules {
    match rule {
      :before(first, second) => problem.pairs.push(Pair {
        first: item_of[first - lowest],
        second: item_of[second - lowest],
      })
      :together(batch) | :next(batch) =>
        problem.batches.push(batch.map(slab => item_of[slab - lowest]))
    }

    // An unbroken batch is at the front once any one of its slabs precedes all the others.
    if rule is :next(batch) {
      for second, slab in slabs {
        if not batch.has(slab) {
          problem.pairs.push(Pair { first: item_of[batch[0] - lowest], second })
        }
      }
    }
  }

  solve(problem)
}

// A slab's index in one problem's `slabs`. Enforcing the width limits takes thousands of searches,
// so they work with items, which can index a list where a slab would need a map.
pub type Item = Size

data Problem { slabs: List<Slab>, pairs: List<Pair> = [], batches: List<List<Item>> = [] }

fn solve(take problem: Problem) -> List<Slab>? {
  size = problem.slabs.size
  if size <= 1 { return problem.slabs }
  problem.batches.retain(batch => 1 < batch.size < size)  // Any order satisfies the others.
  if problem.pairs.is_empty() and problem.batches.is_empty() { return problem.slabs }

  linked = linked_blocks(problem)
  blocks = if linked.size > 1 {
    try pull_forward(linked, problem.pairs)
  } else {
    try orient(try overlaps.line_up(problem.batches), problem.pairs)
  }

  var order = List<Slab>()
  for inner in take divide(problem, blocks) { order.append(try solve(inner)) }
  order
}

// Groups the slabs that batches link, directly or not. Blocks are in order of their earliest slab.
fn linked_blocks(problem: Problem) -> List<Block> {
  var links = UnionFind.new()
  for batch in problem.batches {
    for item in batch { _ = links.union(batch[0], item) }
  }

  var blocks = List<Block>(), number_of_root = List.filled<Int?>(problem.slabs.size, none)
  for item in 0..problem.slabs.size {
    root = links.find(item)
    if number_of_root[root] is some(number) {
      blocks[number].push(item)
    } else {
      number_of_root[root] = blocks.size
      blocks.push([item])
    }
  }

  blocks
}

// Gives each block the pairs and batches that lie inside it. The order of the blocks has already
// taken care of the rest.
fn divide(problem: Problem, take blocks: List<Block>) -> List<Problem> {
  numbers = block_numbers(blocks)
  var inner = List<Problem>(), inner_item = List.filled(problem.slabs.size, Item(0))
  for block in take blocks {
    // To save a list, the block's items are replaced by their slabs, one at a time.
    var slabs = block
    slabs.sort()
    for at, edit each in slabs {
      inner_item[each] = at
      each = problem.slabs[each]
    }

    inner.push(Problem { slabs })
  }

  for pair in problem.pairs {
    number = numbers[pair.first]
    if numbers[pair.second] != number { continue }
    inner[number].pairs.push(Pair {
      first: inner_item[pair.first],
      second: inner_item[pair.second],
    })
  }

  for batch in problem.batches {
    number = numbers[batch[0]]
    if batch.all(item => numbers[item] == number) {
      inner[number].batches.push(batch.map(item => inner_item[item]))
    }
  }

  inner
}

data Pair { first: Item, second: Item }

// Items that are rolled back to back, in an order that's still to be worked out.
pub type Block = List<Item>

fn block_numbers(blocks: [Block]) -> List<Int> {
  var numbers = List.filled(blocks.sum(block => block.size), 0)
  for number, block in blocks {
    for item in block { numbers[item] = number }
  }

  numbers
}

fn goes_forward(blocks: [Block], pairs: [Pair]) -> Bool {
  numbers = block_numbers(blocks)
  pairs.all(pair => numbers[pair.first] <= numbers[pair.second])
}

// Puts each block in turn as early as the pairs allow. So "put A before B" brings A forward, and
// doesn't send B back. Returns none if the pairs form a cycle.
fn pull_forward(take blocks: List<Block>, pairs: [Pair]) -> List<Block>? {
  numbers = block_numbers(blocks)
  var earlier = List.filled(blocks.size, List<Int>()), later_count = List.filled(blocks.size, 0)
  for pair in pairs {
    (first, second) = (numbers[pair.first], numbers[pair.second])
    if first == second { continue }
    earlier[second].push(first)
    later_count[first] += 1
  }

  // From the back, take the latest block that needn't precede any that are left. Working from the
  // front would reorder blocks that are brought forward together.
  free = List.filled_by(blocks.size, number => number).filter(number => later_count[number] == 0)
  var ready = Heap.of(free, (a, b) => a > b), backward = List<Block>()
  while ready.pop((a, b) => a > b) is some(last) {
    backward.push(blocks[last].take())
    for number in earlier[last] {
      later_count[number] -= 1
      if later_count[number] == 0 { ready.push(number, (a, b) => a > b) }
    }
  }

  if backward.size < blocks.size { return none }
  backward.reverse()
  backward
}

// Chooses a direction for a line of blocks: the nearer to the original order, if the pairs allow.
// Returns none if they allow neither.
fn orient(take line: List<Block>, pairs: [Pair]) -> List<Block>? {
  if line[0].sorted() > line[line.size - 1].sorted() { line.reverse() }
  if goes_forward(line, pairs) { return line }
  line.reverse()
  if goes_forward(line, pairs) { line } else { none }
}
