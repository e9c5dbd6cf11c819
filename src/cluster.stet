// Runs nodes on a simulated network, with simulated disks. The seed decides every fault.
import random { Rng }
import ./facts { EditId, Fact, NodeId, Request }
import ./machine { Machine, carries_on, has_accepted }
import ./node { Message, Node }
import ./plant { Plant, Slab }

pub type Percent = Int where 0 <= it <= 100
pub type Ticks = Size

pub data Faults {
  loss: Percent = 0,        // Of messages.
  duplicates: Percent = 0,  // Of the messages that aren't lost.
  max_delay: Ticks = 0,     // Each copy has its own delay, so messages overtake each other.
  crashes: Percent = 0,     // For each node, in each tick.
}

const max_outage: Ticks = 3  // How long a random crash may keep a node down.

pub data Counts { sent: Int = 0, lost: Int = 0, duplicated: Int = 0, crashes: Int = 0 }

data Host {
  is_online: Bool = true,
  reboot_in: Int? = none,  // The ticks that are left of a random crash.
}

data Packet { from: NodeId, to: NodeId, due: Int, message: Message }

pub type Cluster {
  machines: List<Machine>,
  hosts: List<Host>,  // One for each machine.
  faults: Faults,
  rng: Rng,
  in_flight: List<Packet> = [],
  pub readonly now: Int = 0,
  pub readonly counts: Counts = Counts {},
}
  claim every id, each in @machines { each.id == id }
  // Every fact on a disk or on the network has been saved by the node that made it.
  claim every each in @machines {
    every fact in each.journal { is_saved_at_source(@machines, fact) }
  }
  claim every packet in @in_flight { tells_only_saved(@machines, packet.message) }
  // No fault takes anything out of a journal.
  claim every method { all_carry_on((old self).machines, @machines) }

spec fn all_carry_on(was: [Machine], now: [Machine]) -> Bool {
  now.size == was.size and every id in 0..was.size { carries_on(was[id], now[id]) }
}

spec fn is_saved_at_source(machines: [Machine], fact: Fact) -> Bool {
  fact.source() < machines.size and machines[fact.source()].journal.has(fact)
}

spec fn tells_only_saved(machines: [Machine], message: Message) -> Bool {
  every fact: Fact {
    if message.carries(fact) { is_saved_at_source(machines, fact) }
  }
}

// Whatever has failed, no two nodes differ about what an edit asks, or which slab started where.
pub proof fn nodes_never_clash(cluster: Cluster, a: NodeId, b: NodeId, one: Fact, other: Fact) {
  require a < cluster.machines.size, b < cluster.machines.size
  require cluster.running(a) is some(first) and first.known.knows(one)
  require cluster.running(b) is some(second) and second.known.knows(other)
  claim not one.clashes_with(other)
}

pub fn Cluster.new(site: Frozen<Plant>, node_count: Size, faults: Faults, seed: u64) -> Cluster {
  machines = List.filled_by(node_count, id => Machine(Size(id), site, node_count))
  Cluster { machines, hosts: List.filled(node_count, Host {}), faults, rng: random.new(seed) }
}

// Returns none if the node is down.
pub fn Cluster.running(self, id: NodeId) -> read Node? { @machines[id].running }

pub fn Cluster.submit(edit self, id: NodeId, request: Request, is_forced: Bool = false) {
  // A running node accepts any edit, unless it has nothing to withdraw, and has saved it by the
  // time that it says so.
  claim fails == (old @machines)[id].refuses(request)
  claim if succeeds {
    has_accepted((old @machines)[id], @machines[id], request, is_forced)
  }

  @machines[id].submit(request, is_forced)
}

// Returns false if no slab is waiting.
pub fn Cluster.start_next(edit self) -> Bool { @machines[facts.mill].start_next() }

pub fn Cluster.set_online(edit self, id: NodeId, is_online: Bool) {
  @hosts[id].is_online = is_online
}

// The node stays down until it's restarted.
pub fn Cluster.crash(edit self, id: NodeId) {
  if @running(id) is not none { @counts.crashes += 1 }
  @machines[id].crash()
  @hosts[id].reboot_in = none
}

pub fn Cluster.restart(edit self, id: NodeId) {
  @machines[id].restart()
  @hosts[id].reboot_in = none
}

// Each node asks all the others for news. With no faults, they also get their answers.
pub fn Cluster.tick(edit self) {
  @now += 1
  @continue_reboots()
  for from in 0..@machines.size {
    if not @hosts[from].is_online { continue }
    question = @running(from)?.question() else continue
    for to in 0..@machines.size {
      if to != from { @send(from, to, question) }
    }
  }

  is_failing = List.filled_by(@machines.size, _ => @rng.below(100) < @faults.crashes)
  while @in_flight.any(packet => packet.due <= @now) {
    arriving = @take_due_packets()
    for packet in arriving {
      invariant every each in arriving { tells_only_saved(@machines, each.message) }

      @deliver(packet, is_failing[packet.to])
    }
  }

  for id in 0..@machines.size {
    if is_failing[id] and @running(id) is not none { @crash_briefly(id) }
  }
}

// Ends all faults and outages, and lets every node hear from every other.
pub fn Cluster.heal(edit self) {
  @faults = Faults {}
  for id in 0..@machines.size {
    @restart(id)
    @set_online(id, true)
  }

  @tick()
}

fn Cluster.continue_reboots(edit self) {
  for id in 0..@machines.size {
    ticks_left = @hosts[id].reboot_in else continue
    if ticks_left > 1 { @hosts[id].reboot_in = ticks_left - 1 } else { @restart(id) }
  }
}

fn Cluster.crash_briefly(edit self, id: NodeId) {
  @counts.crashes += 1
  @machines[id].crash()
  @hosts[id].reboot_in = @rng.between(1, max_outage)
}

fn Cluster.send(edit self, from: NodeId, to: NodeId, message: Message) {
  proved require tells_only_saved(@machines, message)

  @counts.sent += 1
  if @rng.below(100) < @faults.loss {
    @counts.lost += 1
    return
  }

  copies = if @rng.below(100) < @faults.duplicates { 2 } else { 1 }
  @counts.duplicated += copies - 1
  for _ in 0..copies {
    due = @now + @rng.between(0, @faults.max_delay)
    @in_flight.push(Packet { from, to, due, message: copy message })
  }
}

// They arrive in any order.
fn Cluster.take_due_packets(edit self) -> List<Packet> {
  claim every packet in result { tells_only_saved(@machines, packet.message) }

  var arriving = List<Packet>()
  for packet in take @in_flight.take() {
    invariant every each in arriving { tells_only_saved(@machines, each.message) }

    if packet.due <= @now { arriving.push(packet) } else { @in_flight.push(packet) }
  }

  @rng.shuffle(edit arriving)
  arriving
}

// A node that's failing in this tick crashes partway through its first save.
fn Cluster.deliver(edit self, packet: Packet, is_failing: Bool) {
  proved require tells_only_saved(@machines, packet.message)

  if not @hosts[packet.to].is_online or @running(packet.to) is none { return }
  answer = @machines[packet.to].receive(packet.message, is_failing, edit @rng)
  if answer is some(reply) { @send(packet.to, packet.from, reply) }
  if @running(packet.to) is none { @crash_briefly(packet.to) }
}
