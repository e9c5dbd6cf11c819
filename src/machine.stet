// One node and its simulated disk. The journal is all that survives a crash.
import random { Rng }
import ./facts { Fact, NodeId, Request }
import ./history { keeps_all }
import ./node { Message, Node }
import ./plant { Plant }

pub type Machine {
  pub readonly id: NodeId,
  site: Frozen<Plant>,
  node_count: Size,
  pub readonly running: Node? = none,  // It's none while the machine is down.
  pub readonly journal: List<Fact> = [],
}
  // A running node knows exactly what's in its journal, so it never shows what a crash could lose.
  claim if @running is some(up) {
    every fact: Fact { up.known.knows(fact) == @journal.has(fact) }
  }
  claim if @running is some(up) {
    up.id == @id and up.known.site == @site and up.known.edits.size == @node_count
  }
  // No number is used twice, even after a torn save.
  claim every one in @journal {
    every other in @journal { not one.clashes_with(other) }
  }
  // A journal is only ever added to.
  claim every method { carries_on(old self, self) }

pub spec fn carries_on(was: Machine, now: Machine) -> Bool {
  now.id == was.id
    and now.site == was.site
    and now.node_count == was.node_count
    and was.journal.is_prefix_of(now.journal)
}

// However often it has crashed in between, a node still has every edit and start that it once knew,
// and its queue has each of those slabs where it was.
pub proof fn crashes_lose_nothing(was: Machine, now: Machine, earlier: Node, later: Node) {
  require carries_on(was, now), was.running == earlier, now.running == later
  claim keeps_all(earlier.known, later.known)
  claim if later.current_plan() returns shown {
    every at, start in earlier.known.starts { shown.queue.get(at) == start.slab }
  }

  history.knowing_more_keeps_all(earlier.known, later.known)
}

// What an edit or a start fails with on a node that has crashed.
pub data NodeIsDown {}

pub fn Machine.new(id: NodeId, site: Frozen<Plant>, node_count: Size) -> Machine {
  Machine { id, site, node_count, running: node.recover(id, site, node_count, []) }
}

pub spec fn Machine.refuses(self, request: Request) -> Bool {
  up = @running else return true
  up.refuses(request)
}

pub spec fn has_accepted(was: Machine, now: Machine, request: Request, is_forced: Bool) -> Bool {
  now.journal.last() is some(:edited(made))
    and now.journal == was.journal + [Fact.edited(made)]
    and not was.journal.has(:edited(made))
    and made.id.author == now.id
    and made.request == request
    and made.is_forced == is_forced
}

pub fn Machine.submit(edit self, request: Request, is_forced: Bool) {
  claim fails == (old self).refuses(request)
  claim if succeeds {
    has_accepted(old self, self, request, is_forced)
  } else {
    @journal == old @journal
  }

  edit up = @running else fail NodeIsDown {}
  @journal.push(up.submit(request, is_forced))
}

// Returns false if no slab is waiting.
pub fn Machine.start_next(edit self) -> Bool {
  claim every fact in @journal { (old @journal).has(fact) or fact.source() == @id }

  edit up = @running else fail NodeIsDown {}
  fact = up.start_next() else return false
  @journal.push(fact)
  true
}

// Returns the node's reply. A machine that's failing crashes partway through its save, if it has
// anything to save.
pub fn Machine.receive(edit self, message: Message, is_failing: Bool, edit rng: Rng) -> Message? {
  claim every fact in @journal { (old @journal).has(fact) or message.carries(fact) }
  claim every fact: Fact {
    if result is some(reply) and reply.carries(fact) { (old @journal).has(fact) }
  }

  edit up = @running else return none
  response = up.receive(message)
  if is_failing and not response.to_save.is_empty() {
    @journal.extend(response.to_save[..rng.between(0, response.to_save.size)])
    @running = none
    return none
  }

  @journal.extend(response.to_save)
  response.reply
}

pub fn Machine.crash(edit self) { @running = none }

pub fn Machine.restart(edit self) {
  if @running is none { @running = node.recover(@id, @site, @node_count, @journal) }
}
