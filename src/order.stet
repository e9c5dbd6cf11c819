// Finds an order for the waiting slabs that obeys a list of rules, if there is one.
import graph { Graph }
import ./plant { Slab }

// A rule names only slabs that are waiting, and none of them twice.
pub type Rule =
  // The first is rolled earlier than the second, though maybe not just before.
  | before(Slab, Slab)

pub fn Rule.holds_in(self, order: [Slab]) -> Bool {
  match self {
    :before(first, second) => order.find(first) is some(at) and order[at + 1..].has(second)
  }
}

// Returns none only if no order obeys all the rules. `slabs` is in ascending order, and they leave
// that order only where a rule makes them.
pub fn arrange(slabs: [Slab], rules: [Rule]) -> List<Slab>? {
  var pairs = List<Pair>()
  for rule in rules {
    match rule {
      :before(first, second) => pairs.push(Pair { first, second })
    }
  }

  blocks = pull_forward(slabs.map(slab => [slab].list()), pairs)
  if goes_forward(blocks, pairs) { blocks.flatten() } else { none }
}

data Pair { first: Slab, second: Slab }

// Slabs that are rolled back to back, in ascending order until their own order is worked out.
type Block = List<Slab>

fn block_numbers(blocks: [Block]) -> Map<Slab, Int> {
  var numbers = Map<Slab, Int>()
  for number, block in blocks {
    for slab in block { numbers[slab] = number }
  }

  numbers
}

fn goes_forward(blocks: [Block], pairs: [Pair]) -> Bool {
  numbers = block_numbers(blocks)
  pairs.all(pair => numbers[pair.first] <= numbers[pair.second])
}

// Takes the blocks in turn, each just after those that have to precede it. So "put A before B"
// brings A forward, and doesn't send B back. If the pairs form a cycle, one of them is left broken.
fn pull_forward(blocks: [Block], pairs: [Pair]) -> List<Block> {
  numbers = block_numbers(blocks)
  var earlier = List.filled(blocks.size, List<Int>())
  for pair in pairs { earlier[numbers[pair.second]].push(numbers[pair.first]) }
  for edit list in earlier { list.sort() }
  all = List.filled_by(blocks.size, number => number)
  Graph.of_lists(earlier).postorder(all).map(number => blocks[number])
}
