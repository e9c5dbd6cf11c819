// What the plant supplies to every node: the slabs, and the limits on width changes.

// A slab's position in the plant's original queue.
pub type Slab = Size

pub type Millimeters = Int where it >= 0

// How much wider or narrower a slab may be than the one that's rolled just before it. If they're
// enforced, the merge drops requests to stay within them.
pub data Limits { widen: Millimeters, narrow: Millimeters, is_enforced: Bool = false }

pub data SlabDetails { name: Text, width: Millimeters }
pub data Plant { slabs: List<SlabDetails>, limits: Limits }

// `to` is rolled just after `from`, and the change in width is beyond the limits. It's the same
// violation wherever in a queue the two slabs are.
pub data Violation { from: Slab, to: Slab }

// Where a violation was found in one queue. Its second slab is at `position`, and is `change` wider
// than the first, or if that's negative, narrower.
pub data Finding { violation: Violation, position: Int, change: Int }

pub fn Plant.find_violations(self, queue: [Slab]) -> List<Finding> {
  require every slab in queue { slab < @slabs.size }

  claim every at in 1..queue.size {
    if is_too_steep(self, queue, at) {
      any found in result { found.position == at }
    }
  }

  claim every found in result { is_true_finding(self, queue, found) }
  claim every at in 1..result.size { result[at - 1].position < result[at].position }

  var findings = List<Finding>()
  for position in 1..queue.size {
    (from, to) = (queue[position - 1], queue[position])
    change = @slabs[to].width - @slabs[from].width
    if change > @limits.widen or -change > @limits.narrow {
      findings.push(Finding { violation: Violation { from, to }, position, change })
    }
  }

  findings
}

spec fn width_at(plant: Plant, queue: [Slab], at: Int) -> Int { plant.slabs[queue[at]].width }

pub spec fn is_too_steep(plant: Plant, queue: [Slab], at: Int) -> Bool {
  previous = width_at(plant, queue, at - 1)
  not (previous - plant.limits.narrow
    <= width_at(plant, queue, at)
    <= previous + plant.limits.widen)
}

spec fn is_true_finding(plant: Plant, queue: [Slab], found: Finding) -> Bool {
  1 <= found.position < queue.size
    and found.violation.from == queue[found.position - 1]
    and found.violation.to == queue[found.position]
    and is_too_steep(plant, queue, found.position)
    and width_at(plant, queue, found.position - 1) + found.change
      == width_at(plant, queue, found.position)
}
