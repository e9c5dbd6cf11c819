// Plays shifts on a few nodes that hear from each other directly, and has a checker look at each
// node whenever it has taken a step.
import random { Rng }
import ./facts { EditId, Fact, NodeId, Request, mill }
import ./models { first_slabs, random_force, random_request, random_withdrawal }
import ./node { Node }
import ./plant { Plant }

// Returns the facts that the asker has to save. It hears at most `limit` of them, as it would if a
// crash tore its save.
pub fn pull(edit asker: Node, take peer: Node, limit: Size = 99) -> List<Fact> {
  some(:tell(news)) = peer.receive(asker.question()).reply else return []
  asker.receive(:tell(news.first_items(limit).list())).to_save
}

// A model that's told of each edit and start as it's made, and says what a node should show.
pub trait Checker {
  note_edit(edit self, author: Node, id: EditId)
  note_start(edit self, was: Node, now: Node)  // The mill, even if it had nothing left to start.
  check(self, viewer: Node)
}

pub data Unchecked {}

pub Unchecked is Checker {
  fn note_edit(edit self, _author: Node, _id: EditId) {}
  fn note_start(edit self, _was: Node, _now: Node) {}
  fn check(self, _viewer: Node) {}
}

pub data Shift<C: Checker> { nodes: List<Node>, checker: C }

pub fn new_shift<C: Checker>(site: Frozen<Plant>, node_count: Size, take checker: C) -> Shift<C> {
  Shift { nodes: List.filled_by(node_count, id => node.recover(id, site, node_count, [])), checker }
}

pub fn Shift.submit(edit self, id: NodeId, request: Request, is_forced: Bool = false) -> EditId {
  :edited(made) = @nodes[id].submit(request, is_forced) else panic("a request makes an edit")
  @checker.note_edit(@nodes[id], made.id)
  @checker.check(@nodes[id])
  made.id
}

pub fn Shift.pull(edit self, to: NodeId, from: NodeId, limit: Size = 99) {
  _ = pull(edit @nodes[to], copy @nodes[from], limit)
  @checker.check(@nodes[to])
}

pub fn Shift.start(edit self) {
  was = copy @nodes[mill]
  _ = @nodes[mill].start_next()
  @checker.note_start(was, @nodes[mill])
  @checker.check(@nodes[mill])
}

pub fn Shift.tell_the_mill(edit self) {
  for id in 1..@nodes.size { @pull(mill, id) }
}

// What a random shift is drawn from.
pub data Mix {
  step_count: Int,

  // Each step is one of these, with odds in proportion to its number.
  requests: Int,
  pulls: Int = 0,
  short_pulls_by_mill: Int = 0,
  starts: Int = 1,

  repeat_chance: F64 = 0.0,  // That a request is the same as the one before it.
  force_chance: F64 = 0.0,
  withdrawal_chance: F64 = 0.0,  // That a step begins with a withdrawal.
  max_last_starts: Int = 0,      // After the steps, when the mill has heard everything.
}

pub fn Shift.take_random_steps(edit self, edit rng: Rng, mix: Mix) {
  slabs = first_slabs(@nodes[mill].known.site.slabs.size)
  var request = random_request(edit rng, slabs)
  for _ in 0..mix.step_count {
    id = Size(rng.below(@nodes.size))
    if rng.chance(mix.withdrawal_chance)
        and random_withdrawal(edit rng, @nodes[id].known.edits[id]) is some(withdrawal) {
      _ = @submit(id, withdrawal)
    }

    drawn = rng.below(mix.requests + mix.pulls + mix.short_pulls_by_mill + mix.starts)
    if drawn < mix.requests {
      if not rng.chance(mix.repeat_chance) { request = random_request(edit rng, slabs) }
      _ = @submit(id, request, random_force(edit rng, request, mix.force_chance))
    } else if drawn < mix.requests + mix.pulls {
      @pull(id, Size(rng.below(@nodes.size)), Size(rng.between(1, 12)))
    } else if drawn < mix.requests + mix.pulls + mix.short_pulls_by_mill {
      @pull(mill, id, Size(rng.between(1, 6)))
    } else {
      @start()
    }
  }
}

// In the end, every node hears everything, and they have to agree.
pub fn check_random_shift<C: Checker>(edit rng: Rng, take shift: Shift<C>, mix: Mix) {
  shift.take_random_steps(edit rng, mix)
  shift.tell_the_mill()
  for _ in 0..rng.between(0, mix.max_last_starts) { shift.start() }
  for id in 1..shift.nodes.size {
    shift.pull(id, mill)
    expect shift.nodes[id].current_plan() == shift.nodes[mill].current_plan()
  }
}
