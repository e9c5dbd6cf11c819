import ./history { History }
import ./machine { NodeIsDown }
import ./models {
  can_follow, first_slabs, grants, level_plant, random_put_or_batch, random_request,
  random_withdrawal, safe_plant, uneven_plant, withdrawal_of,
}
import ./plan

fn Cluster.known(self, id: NodeId) -> History {
  (@running(id) else panic("the node is down")).known
}

fn Cluster.queue(self, id: NodeId) -> List<Slab> { plan.merge(@known(id)).queue }

test "one tick spreads an edit to every node that's online" {
  var cluster = Cluster(level_plant(3), 3, Faults {}, 1)
  cluster.set_online(2, false)
  cluster.submit(1, :cancel(0))
  cluster.submit(2, :cancel(1))
  cluster.tick()
  expect cluster.queue(0) == [1, 2] and cluster.queue(2) == [0, 2]
  cluster.set_online(2, true)
  cluster.tick()
  expect cluster.queue(0) == [2] and cluster.queue(2) == [2]
}

test "nothing spreads while every message is lost" {
  var cluster = Cluster(level_plant(2), 2, Faults { loss: 100 }, 1)
  cluster.submit(1, :cancel(0))
  for _ in 0..5 { cluster.tick() }
  expect cluster.queue(0) == [0, 1] and cluster.counts == Counts { sent: 10, lost: 10 }
  cluster.heal()
  expect cluster.queue(0) == [1]
}

test "a crashed node does nothing until it restarts, and then carries on" {
  var cluster = Cluster(level_plant(3), 2, Faults {}, 1)
  expect cluster.start_next()
  cluster.crash(0)
  cluster.tick()
  expect cluster.start_next() fails NodeIsDown {}
  expect cluster.submit(0, :cancel(2)) fails NodeIsDown {}
  expect cluster.known(1).started() == []
  cluster.restart(0)
  expect cluster.start_next() and cluster.known(0).started() == [0, 1]
}

const stormy = Faults { loss: 40, duplicates: 30, max_delay: 3, crashes: 15 }

test "the rules hold on every node at every step, whatever fails" (seed: u64) {
  check_stormy_shift(level_plant(8), seed)
}

test "the same rules hold when the limits are enforced" (seed: u64) {
  var rng = random.stream(seed, 2)
  check_stormy_shift(uneven_plant(edit rng, 8), seed)
}

test "the same rules hold when edits are withdrawn" (seed: u64) {
  var rng = random.stream(seed, 2)
  check_stormy_shift(
    if rng.chance(0.5) { level_plant(8) } else { uneven_plant(edit rng, 8) },
    seed,
    0.4,
  )
}

fn check_stormy_shift(site: Frozen<Plant>, seed: u64, withdrawal_chance: F64 = 0.0) {
  slabs = first_slabs(site.slabs.size)
  var rng = random.stream(seed, 1), cluster = Cluster(site, 4, stormy, seed)
  var accepted = List.filled(4, List<Request>()), rolled = List<Slab>()
  var fixed = List.filled(4, List<Slab>())  // What each node has shown as started.
  for _ in 0..60 {
    id = Size(rng.below(4))
    is_up = cluster.running(id) is not none
    match rng.below(12) {
      0..=2 => if is_up {
        var request = random_request(edit rng, slabs)
        if rng.chance(withdrawal_chance)
            and random_withdrawal(edit rng, cluster.known(id).edits[id]) is some(withdrawal) {
          request = withdrawal
        }

        cluster.submit(id, request)
        accepted[id].push(request)
      }
      3 => if cluster.running(facts.mill) is not none {
        next = cluster.queue(facts.mill).get(rolled.size).map(slab => slab)
        expect cluster.start_next() == (next is not none)
        if next is some(slab) { rolled.push(slab) }
      }
      4 => cluster.set_online(id, rng.chance(0.6))
      5 => if rng.chance(0.3) { cluster.crash(id) } else { cluster.restart(id) }
      else => cluster.tick()
    }

    for each_id in 0..4 {
      running = cluster.running(each_id) else continue
      shown = running.current_plan()
      started = shown.queue[..shown.started_count]
      expect started.starts_with(fixed[each_id]) and rolled.starts_with(started)
      fixed[each_id] = started.list()
      expect running.known.edits[each_id].map(made => made.request) == accepted[each_id]
      expect_sound(running.known, slabs)
    }
  }

  cluster.heal()
  for id in 0..4 {
    expect cluster.known(id) == cluster.known(facts.mill)
    expect cluster.known(id).started() == rolled
    expect cluster.known(id).edits.map(made => made.map(change => change.request)) == accepted
    expect_sound(cluster.known(id), slabs)
  }
}

fn expect_sound(known: History, slabs: [Slab]) {
  shown = plan.merge(known)
  edits = known.edits.flatten()
  standing = edits.filter(made => withdrawal_of(edits, made.id) is none).map(made => made.request)
  expect shown.queue.sorted()
    == slabs.filter(slab => known.started().has(slab) or not standing.has(:cancel(slab)))

  verdicts = shown.verdicts()
  expect verdicts.size == edits.size
  for verdict in verdicts {
    if verdict.outcome is :kept { expect grants(shown.queue, verdict.change.request) }
    if verdict.outcome is :dropped(:overruled(rivals)) {
      // Even after a torn save, a node knows the edits that it blames.
      expect rivals.all(rival => verdicts.any(other => other.change.id == rival))
    }
  }
}

test "nodes come to agree even if the faults never stop" (seed: u64) {
  var rng = random.stream(seed, 1), cluster = Cluster(level_plant(8), 4, stormy, seed)
  for id in 0..4 { cluster.submit(id, random_request(edit rng, first_slabs(8))) }
  expect cluster.start_next()
  for _ in 0..100 { cluster.tick() }
  for id in 0..4 {
    cluster.restart(id)
    expect cluster.known(id) == cluster.known(facts.mill)
  }
}

test "a crash can tear a save, and the rest is fetched again" {
  var saved = Set<Int>()
  for seed in 0..50 {
    var cluster = Cluster(level_plant(3), 2, Faults { crashes: 100 }, u64(seed))
    for slab in 0..3 { cluster.submit(1, :cancel(slab)) }
    cluster.tick()
    saved.add(cluster.machines[0].journal.size)
    cluster.heal()
    expect cluster.queue(0) == []
  }

  expect saved == Set.of([0, 1, 2, 3])
}

test "a random crash lasts one to three ticks" {
  var outages = Set<Int>()
  for seed in 0..50 {
    var cluster = Cluster(level_plant(1), 1, Faults { crashes: 100 }, u64(seed))
    cluster.tick()
    cluster.faults = Faults {}
    while cluster.running(0) is none { cluster.tick() }
    outages.add(cluster.now - 1)
  }

  expect outages == Set.of([1, 2, 3])
}

test "puts and batches never make an enforcing mill roll a violation, whatever fails" (seed: u64) {
  var rng = random.stream(seed, 1)
  for _ in 0..20 {
    slabs = first_slabs(Size(rng.between(5, 12)))
    site = safe_plant(edit rng, slabs.size)
    var cluster = Cluster(site, 3, if rng.chance(0.3) { stormy } else { Faults {} }, seed)

    // The requests are about slabs near the mill, and planners often repeat each other.
    for from in 0..slabs.size - 3 {
      for _ in 0..rng.below(5) {
        request = random_put_or_batch(edit rng, slabs[from..].first_items(5))
        for id in 0..3 {
          if rng.chance(0.4) and cluster.running(id) is not none { cluster.submit(id, request) }
        }
      }

      cluster.tick()
      if cluster.running(facts.mill) is not none { expect cluster.start_next() }
    }

    cluster.heal()
    while cluster.start_next() {}
    rolled = cluster.known(facts.mill).started()
    expect rolled.sorted() == slabs
    for at in 1..rolled.size { expect can_follow(site.value, rolled[at - 1], rolled[at]) }
  }
}

test "with `enforce`, the mill never goes back for a returning slab that's too steep" (seed: u64) {
  var rng = random.stream(seed, 1)
  slabs = first_slabs(12)
  site = safe_plant(edit rng, slabs.size)
  var cluster = Cluster(site, 2, Faults {}, seed)
  canceled = rng.sample(slabs, Size(rng.between(1, 6)))
  for slab in canceled { cluster.submit(1, :cancel(slab)) }
  cluster.tick()
  for _ in 0..rng.between(1, 5) { expect cluster.start_next() }
  for at in 0..canceled.size {
    cluster.submit(1, :withdraw(at + 1))
    cluster.tick()
    started = cluster.known(facts.mill).started()
    (last, next) = (started[started.size - 1], cluster.queue(facts.mill)[started.size])
    if next < last { expect can_follow(site.value, last, next) }
  }
}
