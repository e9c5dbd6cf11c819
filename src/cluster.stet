// Runs nodes on a simulated network, with simulated disks. The seed decides every fault.
import random { Rng }
import ./facts { EditId, Fact, NodeId, Request }
import ./node { Message, Node }
import ./plant { Slab }

pub type Percent = Int where 0 <= it <= 100
pub type Ticks = Size

pub data Faults {
  loss: Percent = 0,        // Of messages.
  duplicates: Percent = 0,  // Of the messages that aren't lost.
  max_delay: Ticks = 0,     // Each copy has its own delay, so messages overtake each other.
  crashes: Percent = 0,     // For each node, in each tick.
}

const max_outage: Ticks = 3  // How long a random crash may keep a node down.

pub data Counts { sent: Int = 0, lost: Int = 0, duplicated: Int = 0, crashes: Int = 0 }

// What's in a machine's memory. Its journal is all that survives a crash.
type Power = up(Node) | rebooting(ticks_left: Int) | down

data Machine { power: Power, journal: List<Fact> = [], is_online: Bool = true }
data Packet { from: NodeId, to: NodeId, due: Int, message: Message }

pub type Cluster {
  slab_count: Size,
  machines: List<Machine>,
  faults: Faults,
  rng: Rng,
  in_flight: List<Packet> = [],
  pub readonly now: Int = 0,
  pub readonly counts: Counts = Counts {},
}

// What an edit or a start fails with on a node that has crashed.
pub data NodeIsDown {}

pub fn Cluster.new(slab_count: Size, node_count: Size, faults: Faults, seed: u64) -> Cluster {
  machines = List.filled_by(node_count, id => Machine {
    power: :up(node.recover(Size(id), slab_count, node_count, [])),
  })

  Cluster { slab_count, machines, faults, rng: random.new(seed) }
}

// Returns none if the node is down.
pub fn Cluster.running(self, id: NodeId) -> read Node? {
  if @machines[id].power is :up(running) { running } else { none }
}

pub fn Cluster.submit(edit self, id: NodeId, request: Request) {
  edit machine = @machines[id]
  :up(running) = edit machine.power else fail NodeIsDown {}
  machine.journal.push(running.submit(request))
}

// Returns false if no slab is waiting.
pub fn Cluster.start_next(edit self) -> Bool {
  edit machine = @machines[facts.mill]
  :up(running) = edit machine.power else fail NodeIsDown {}
  fact = running.start_next() else return false
  machine.journal.push(fact)
  true
}

pub fn Cluster.set_online(edit self, id: NodeId, is_online: Bool) {
  @machines[id].is_online = is_online
}

// The node stays down until it's restarted.
pub fn Cluster.crash(edit self, id: NodeId) {
  if @machines[id].power is :up(_) { @counts.crashes += 1 }
  @machines[id].power = :down
}

pub fn Cluster.restart(edit self, id: NodeId) {
  if @machines[id].power is :up(_) { return }
  recovered = node.recover(id, @slab_count, @machines.size, @machines[id].journal)
  @machines[id].power = :up(recovered)
}

// Each node asks all the others for news. With no faults, they also get their answers.
pub fn Cluster.tick(edit self) {
  @now += 1
  @continue_reboots()
  for from in 0..@machines.size {
    if not @machines[from].is_online { continue }
    question = @running(from)?.question() else continue
    for to in 0..@machines.size {
      if to != from { @send(from, to, question) }
    }
  }

  is_failing = List.filled_by(@machines.size, _ => @rng.below(100) < @faults.crashes)
  while @in_flight.any(packet => packet.due <= @now) {
    var arriving = List<Packet>()
    for packet in take @in_flight.take() {
      if packet.due <= @now { arriving.push(packet) } else { @in_flight.push(packet) }
    }

    @rng.shuffle(edit arriving)
    for packet in arriving { @deliver(packet, is_failing[packet.to]) }
  }

  for id in 0..@machines.size {
    if is_failing[id] and @machines[id].power is :up(_) { @crash_briefly(id) }
  }
}

// Ends all faults and outages, and lets every node hear from every other.
pub fn Cluster.heal(edit self) {
  @faults = Faults {}
  for id in 0..@machines.size {
    @restart(id)
    @set_online(id, true)
  }

  @tick()
}

fn Cluster.continue_reboots(edit self) {
  for id in 0..@machines.size {
    :rebooting(ticks_left) = @machines[id].power else continue
    if ticks_left > 1 { @machines[id].power = :rebooting(ticks_left - 1) } else { @restart(id) }
  }
}

fn Cluster.crash_briefly(edit self, id: NodeId) {
  @counts.crashes += 1
  @machines[id].power = :rebooting(@rng.between(1, max_outage))
}

fn Cluster.send(edit self, from: NodeId, to: NodeId, message: Message) {
  @counts.sent += 1
  if @rng.below(100) < @faults.loss {
    @counts.lost += 1
    return
  }

  copies = if @rng.below(100) < @faults.duplicates { 2 } else { 1 }
  @counts.duplicated += copies - 1
  for _ in 0..copies {
    due = @now + @rng.between(0, @faults.max_delay)
    @in_flight.push(Packet { from, to, due, message: copy message })
  }
}

// A node that's failing in this tick crashes partway through its first save.
fn Cluster.deliver(edit self, packet: Packet, is_failing: Bool) {
  edit machine = @machines[packet.to]
  if not machine.is_online { return }
  :up(running) = edit machine.power else return
  response = running.receive(packet.message)
  if is_failing and not response.to_save.is_empty() {
    machine.journal.extend(response.to_save[..@rng.between(0, response.to_save.size)])
    @crash_briefly(packet.to)
    return
  }

  machine.journal.extend(response.to_save)
  if response.reply is some(reply) { @send(packet.to, packet.from, reply) }
}
