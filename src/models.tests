// Slow, plain versions of the rules, which share no code with the program.
import random { Rng }
import ./facts { Edit, EditId, Request }
import ./order { Rule }
import ./plant { Limits, Plant, Slab, SlabDetails }

pub fn first_slabs(count: Size) -> List<Slab> { List.filled_by(count, slab => Size(slab)) }

// Its slabs are all as wide as each other, so no order has a violation.
pub fn level_plant(count: Size) -> Frozen<Plant> {
  slabs = List.filled_by(count, slab => SlabDetails { name: "S{slab}", width: 1000 })
  Frozen.of(Plant { slabs, limits: Limits { widen: 0, narrow: 0 } })
}

// Its limits are enforced. Its slabs mostly taper, but the original queue can have violations too.
pub fn uneven_plant(edit rng: Rng, count: Size) -> Frozen<Plant> {
  slabs = List.filled_by(count, slab => SlabDetails {
    name: "S{slab}",
    width: 10 * (count - slab) + rng.below(15),
  })

  limits = Limits { widen: rng.between(0, 50), narrow: rng.between(15, 60), is_enforced: true }
  Frozen.of(Plant { slabs, limits })
}

// Its limits are enforced, and its original queue is within them.
pub fn safe_plant(edit rng: Rng, count: Size) -> Frozen<Plant> {
  limits = Limits { widen: rng.between(30, 70), narrow: rng.between(60, 130), is_enforced: true }
  var slabs = List<SlabDetails>(), width = 40 * count
  for slab in 0..count {
    slabs.push(SlabDetails { name: "S{slab}", width })
    width += if rng.chance(0.1) { rng.between(0, limits.widen) } else { -rng.between(25, 40) }
  }

  Frozen.of(Plant { slabs, limits })
}

pub fn can_follow(site: Plant, from: Slab, to: Slab) -> Bool {
  -site.limits.narrow <= site.slabs[to].width - site.slabs[from].width <= site.limits.widen
}

pub fn every_order(slabs: [Slab]) -> List<List<Slab>> {
  if slabs.is_empty() { return [[]] }
  var orders = List<List<Slab>>()
  for first in slabs {
    for rest in every_order(slabs.filter(slab => slab != first)) {
      orders.push([first].list() + rest)
    }
  }

  orders
}

// The orders that are one swap nearer to the original, leaving the first `fixed` slabs alone.
pub fn with_neighbors_put_back(order: [Slab], fixed: Size) -> List<List<Slab>> {
  var orders = List<List<Slab>>()
  for at in fixed + 1..order.size {
    if order[at - 1] < order[at] { continue }
    var tidier = order.list()
    tidier.swap(at - 1, at)
    orders.push(tidier)
  }

  orders
}

pub fn position(order: [Slab], slab: Slab) -> Int { order.find(slab) else panic("a slab is lost") }

pub fn is_unbroken(order: [Slab], batch: [Slab]) -> Bool {
  positions = batch.map(slab => position(order, slab)).sorted()
  every i in 1..positions.size { positions[i] == positions[i - 1] + 1 }
}

pub fn obeys(order: [Slab], rule: Rule) -> Bool {
  match rule {
    :before(first, second) => position(order, first) < position(order, second)
    :together(batch) => is_unbroken(order, batch)
    :next(batch) => batch.all(slab => position(order, slab) < batch.size)
  }
}

pub fn random_rule(edit rng: Rng, slabs: [Slab]) -> Rule {
  chosen = rng.sample(slabs, Size(rng.between(2, 4)))
  match rng.below(10) {
    0..=3 => :before(chosen[0], chosen[1])
    4..=8 => :together(chosen)
    else => :next(chosen[1..].list())
  }
}

pub fn random_request(edit rng: Rng, slabs: [Slab]) -> Request {
  chosen = rng.sample(slabs, Size(rng.between(2, 4)))
  match rng.below(10) {
    0..=4 => :before(chosen[0], chosen[1])
    5..=8 => :together(chosen)
    else => :cancel(chosen[0])
  }
}

// Whether to force the request. Only a put or a batch can be.
pub fn random_force(edit rng: Rng, request: Request, chance: F64) -> Bool {
  request is :before(_, _) | :together(_) and rng.chance(chance)
}

pub fn random_put_or_batch(edit rng: Rng, slabs: [Slab]) -> Request {
  loop {
    request = random_request(edit rng, slabs)
    if request is not :cancel(_) { return request }
  }
}

// The edit among `edits` that takes back the one with this id, if there is one.
pub fn withdrawal_of(edits: [Edit], id: EditId) -> EditId? {
  edits.first_where(
    other => other.id.author == id.author and other.request == :withdraw(id.number)
  )?.id
}

// Withdraws one of a node's own edits. Returns none if none of them still stands.
pub fn random_withdrawal(edit rng: Rng, own: [Edit]) -> Request? {
  standing =
    own.filter(made => made.request is not :withdraw(_) and withdrawal_of(own, made.id) is none)
  :withdraw((try rng.choice(standing)).id.number)
}

// Whether a queue does what a request asks of the slabs that are in it.
pub fn grants(queue: [Slab], request: Request) -> Bool {
  match request {
    :before(first, second) =>
      queue.has(first) and queue.has(second) and position(queue, first) < position(queue, second)
    :together(batch) => is_unbroken(queue, batch.filter(slab => queue.has(slab)))
    :cancel(slab) => not queue.has(slab)
    :withdraw(_) => true
  }
}

pub fn after_last_split(batch: [Slab], started: [Slab], queue: [Slab]) -> List<Slab> {
  var rest = queue[started.size..].filter(slab => batch.has(slab))
  for slab in reverse started {
    if batch.has(slab) { rest.push(slab) } else if not rest.is_empty() { break }
  }

  rest
}
