// All the facts that one node knows. The order in which it heard them leaves no trace, so two nodes
// that know the same facts have equal histories.
import ./facts { Edit, EditId, Fact, NodeId, Request, Start }
import ./plant { Slab }

pub type History {
  pub readonly slab_count: Size,
  pub readonly starts: List<Start>,
  pub readonly edits: List<List<Edit>>,  // Each author's edits, in the order they were made.
}
  // No slab starts twice.
  claim every start in @starts { start.slab < @slab_count }
  claim every i in 0..@starts.size {
    every j in 0..i { @starts[i].slab != @starts[j].slab }
  }
  // Nothing that's known is ever changed or forgotten.
  claim every method { keeps_all(old self, self) }

pub spec fn keeps_all(was: History, now: History) -> Bool {
  now.slab_count == was.slab_count
    and was.starts.is_prefix_of(now.starts)
    and now.edits.size == was.edits.size
    and every author in 0..was.edits.size { was.edits[author].is_prefix_of(now.edits[author]) }
}

// How many starts a history has, and how many edits by each author. It has no gaps, so this says
// exactly which facts it holds.
pub data Version { starts: Size, edits: List<Size> }

pub fn History.new(slab_count: Size, node_count: Size) -> History {
  History { slab_count, starts: [], edits: List.filled(node_count, List<Edit>()) }
}

pub fn History.version(self) -> Version {
  Version { starts: @starts.size, edits: @edits.map(made => Size(made.size)) }
}

pub spec fn History.has_started(self, slab: Slab) -> Bool {
  any start in @starts { start.slab == slab }
}

pub fn History.started(self) -> List<Slab> {
  claim result.size == @starts.size and every at, start in @starts { result[at] == start.slab }
  claim every slab: Slab {
    result.count_of(slab) == if @has_started(slab) { 1 } else { 0 }
  }

  @starts.map(start => start.slab)
}

// Adds a fact if it's the next one from its source, and returns whether it was.
pub fn History.learn(edit self, fact: Fact) -> Bool {
  claim if fact is :started(start) and start.position == (old @starts).size {
    result and @starts == old @starts + [start]
  }

  match fact {
    :edited(made) => {
      if made.id.number != @edits[made.id.author].size + 1 { return false }
      @edits[made.id.author].push(made)
    }
    :started(start) => {
      if start.position != @starts.size { return false }
      if start.slab >= @slab_count or @starts.any(earlier => earlier.slab == start.slab) {
        panic("the mill only starts slabs that are waiting")
      }

      @starts.push(start)
    }
  }

  true
}

// The edit that `author` would make next. It outranks every edit that's known here.
pub fn History.next_edit(self, author: NodeId, request: Request) -> Edit {
  latest = @edits.filter_map(made => made.last()?.clock).max() else 0
  Edit { id: EditId { author, number: @edits[author].size + 1 }, clock: latest + 1, request }
}

pub fn History.newest_first(self) -> List<Edit> {
  @edits.flatten().sorted_by(made => made.rank()).reversed()
}

// The facts that a node at `version` lacks. Each comes after all the edits that its author had
// heard of, so a node that saves only some of them, from the front, still has a history that makes
// sense.
pub fn History.facts_since(self, version: Version) -> List<Fact> {
  var unheard = List<Edit>()
  for author, made in @edits { unheard.extend(after(made, version.edits[author])) }
  unheard.sort_by(made => made.rank())
  unheard.map(made => Fact.edited(made))
    + after(@starts, version.starts).map(start => Fact.started(start))
}

// The other node may know more than this one does.
fn after<T>(items: [T], known: Size) -> [T] { items[min(known, items.size)..] }
