// Finds an order for the waiting slabs that obeys a list of rules, if there is one.
//
// Batches that share slabs form a block, which is rolled back to back. Blocks can go in any order,
// but overlapping batches fix the order within one, apart from its direction. So the search never
// has to go back: it orders the blocks, and then solves each one separately.
import graph { UnionFind }
import ./meaning { is_unbroken, precedes }
import ./overlaps
import ./plant { Slab }

// A rule names only slabs that are waiting, and none of them twice.
pub type Rule =
  | before(Slab, Slab)  // The first is rolled earlier than the second, but maybe not just before.
  | together(Batch)     // They're rolled back to back, in any order.
  | next(Batch)         // They're rolled ahead of all the others, in any order.

pub type Batch = List<Slab> where it.size > 0

pub spec fn Rule.is_obeyed_by(self, order: [Slab]) -> Bool {
  match self {
    :before(first, second) => precedes(order, first, second)
    :together(batch) => is_unbroken(order, batch)
    :next(batch) => every j in 0..order.size {
      every i in 0..j {
        if batch.has(order[j]) { batch.has(order[i]) }
      }
    }
  }
}

pub fn Rule.holds_in(self, order: [Slab]) -> Bool {
  claim if result and order.all_distinct(slab => slab) { @is_obeyed_by(order) }

  match self {
    :before(first, second) => order.find(first) is some(at) and order[at + 1..].has(second)
    :together(batch) =>
      order.find_where(slab => batch.has(slab)) is some(at) and leads(batch, order[at..])
    :next(batch) => leads(batch, order)
  }
}

// Whether the rule can no longer be obeyed once `slab` is the next to start.
pub fn Rule.is_broken_by_starting(self, slab: Slab) -> Bool {
  match self {
    :before(_, second) => slab == second
    :together(_) => false
    :next(batch) => not batch.has(slab)
  }
}

fn leads(batch: [Slab], order: [Slab]) -> Bool {
  claim if result and order.all_distinct(slab => slab) {
    every at, slab in order { batch.has(slab) == (at < batch.size) }
  }

  front = order.first_items(batch.size)
  batch.all(slab => front.has(slab)) and front.all(slab => batch.has(slab))
}

// Returns none only if no order obeys all the rules. `slabs` is in ascending order, and they leave
// that order only where a rule makes them.
pub fn arrange(slabs: [Slab], rules: [Rule]) -> List<Slab>? {
  var problem = Problem { slabs: slabs.list() }
  for rule in rules {
    match rule {
      :before(first, second) => problem.pairs.push(Pair { first, second })
      :together(batch) => problem.batches.push(batch)
      :next(batch) => {
        // An unbroken batch is at the front once any one of its slabs precedes all the others.
        problem.batches.push(batch)
        for second in slabs.filter(slab => not batch.has(slab)) {
          problem.pairs.push(Pair { first: batch[0], second })
        }
      }
    }
  }

  solve(problem)
}

data Problem { slabs: List<Slab>, pairs: List<Pair> = [], batches: List<Batch> = [] }

fn solve(take problem: Problem) -> List<Slab>? {
  size = problem.slabs.size
  if size <= 1 { return problem.slabs }
  problem.batches.retain(batch => 1 < batch.size < size)  // Any order satisfies the others.

  linked = linked_blocks(problem)
  blocks = if linked.size > 1 {
    try pull_forward(linked, problem.pairs)
  } else {
    try orient(try overlaps.line_up(problem.batches), problem.pairs)
  }

  var order = List<Slab>()
  for inner in take divide(problem, blocks) { order.append(try solve(inner)) }
  order
}

// Groups the slabs that batches link, directly or not. Blocks are in order of their lowest slab.
fn linked_blocks(problem: Problem) -> List<Block> {
  positions = Map.of_pairs(List.filled_by(problem.slabs.size, at => (problem.slabs[at], Size(at))))
  var links = UnionFind.new()
  for batch in problem.batches {
    for slab in batch { _ = links.union(positions[batch[0]], positions[slab]) }
  }

  problem.slabs.group_by(slab => links.find(positions[slab])).values()
}

// Gives each block the pairs and batches that lie inside it. The order of the blocks has already
// taken care of the rest.
fn divide(problem: Problem, blocks: [Block]) -> List<Problem> {
  numbers = block_numbers(blocks)
  var inner = blocks.map(block => Problem { slabs: block.sorted() })
  for pair in problem.pairs {
    number = numbers[pair.first]
    if numbers[pair.second] == number { inner[number].pairs.push(pair) }
  }

  for batch in problem.batches {
    number = numbers[batch[0]]
    if batch.all(slab => numbers[slab] == number) { inner[number].batches.push(batch) }
  }

  inner
}

data Pair { first: Slab, second: Slab }

// Slabs that are rolled back to back, in an order that's still to be worked out.
type Block = List<Slab>

fn block_numbers(blocks: [Block]) -> Map<Slab, Int> {
  var numbers = Map<Slab, Int>()
  for number, block in blocks {
    for slab in block { numbers[slab] = number }
  }

  numbers
}

fn goes_forward(blocks: [Block], pairs: [Pair]) -> Bool {
  numbers = block_numbers(blocks)
  pairs.all(pair => numbers[pair.first] <= numbers[pair.second])
}

// Puts each block in turn as early as the pairs allow. So "put A before B" brings A forward, and
// doesn't send B back. Returns none if the pairs form a cycle.
fn pull_forward(blocks: [Block], pairs: [Pair]) -> List<Block>? {
  numbers = block_numbers(blocks)
  var earlier = List.filled(blocks.size, List<Int>()), later_count = List.filled(blocks.size, 0)
  for pair in pairs {
    (first, second) = (numbers[pair.first], numbers[pair.second])
    if first == second { continue }
    earlier[second].push(first)
    later_count[first] += 1
  }

  // From the back, take the latest block that needn't precede any that are left. Working from the
  // front would reorder blocks that are brought forward together.
  free = List.filled_by(blocks.size, number => number).filter(number => later_count[number] == 0)
  var ready = Heap.of(free, (a, b) => a > b), backward = List<Block>()
  while ready.pop((a, b) => a > b) is some(last) {
    backward.push(blocks[last])
    for number in earlier[last] {
      later_count[number] -= 1
      if later_count[number] == 0 { ready.push(number, (a, b) => a > b) }
    }
  }

  if backward.size < blocks.size { return none }
  backward.reverse()
  backward
}

// Chooses a direction for a line of blocks: the nearer to the original order, if the pairs allow.
// Returns none if they allow neither.
fn orient(take line: List<Block>, pairs: [Pair]) -> List<Block>? {
  if line[0].sorted() > line[line.size - 1].sorted() { line.reverse() }
  if goes_forward(line, pairs) { return line }
  line.reverse()
  if goes_forward(line, pairs) { line } else { none }
}
