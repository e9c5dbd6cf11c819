// All the facts that one node knows. The order in which it heard them leaves no trace, so two nodes
// that know the same facts have equal histories.
import ./facts { Edit, EditId, Fact, NodeId, Request, Start }
import ./plant { Plant, Slab }

pub type History {
  pub readonly site: Frozen<Plant>,  // It's the same on every node.
  pub readonly starts: List<Start>,
  pub readonly edits: List<List<Edit>>,  // Each author's edits, in the order they were made.
  latest_clock: Int = 0,
}
  // Each fact is kept under its own number.
  claim every at, start in @starts { start.position == at }
  claim is_numbered(@edits)
  // A request that makes no sense is never taken in, since it could stop every merge from then on.
  claim every made in @edits {
    every change in made { change.request.makes_sense(@site.slabs.size) }
  }
  // A withdrawal names an earlier put, batch or cancellation, so it's never withdrawn itself.
  claim every made in @edits {
    every at, change in made {
      if change.request is :withdraw(number) {
        1 <= number <= at and made[number - 1].request is not :withdraw(_)
      }
    }
  }
  // The latest clock is the highest of any edit's, or else 0.
  claim @latest_clock >= 0
  claim every made in @edits {
    every change in made { change.clock <= @latest_clock }
  }
  claim @latest_clock == 0 or any made in @edits {
    any change in made { change.clock == @latest_clock }
  }
  // No slab starts twice.
  claim every start in @starts { start.slab < @site.slabs.size }
  claim every i in 0..@starts.size {
    every j in 0..i { @starts[i].slab != @starts[j].slab }
  }
  // Nothing that's known is ever changed or forgotten.
  claim every method { keeps_all(old self, self) }

spec fn is_numbered(edits: [List<Edit>]) -> Bool {
  every author, made in edits {
    every at, change in made { change.id.author == author and change.id.number == at + 1 }
  }
}

pub spec fn keeps_all(was: History, now: History) -> Bool {
  now.site == was.site
    and was.starts.is_prefix_of(now.starts)
    and now.edits.size == was.edits.size
    and every author in 0..was.edits.size { was.edits[author].is_prefix_of(now.edits[author]) }
}

pub spec fn History.knows(self, fact: Fact) -> Bool {
  match fact {
    :edited(change) => @has_edit(change)
    :started(start) => start.position < @starts.size and @starts[start.position] == start
  }
}

pub spec fn History.has_edit(self, change: Edit) -> Bool {
  change.id.author < @edits.size
    and 1 <= change.id.number <= @edits[change.id.author].size
    and @edits[change.id.author][change.id.number - 1] == change
}

pub spec fn same_plant(one: History, other: History) -> Bool {
  one.site == other.site and one.edits.size == other.edits.size
}

// A history that knows all of another's facts has them at the same positions.
pub proof fn knowing_more_keeps_all(was: History, now: History) {
  require same_plant(was, now)
  require every fact: Fact {
    if was.knows(fact) { now.knows(fact) }
  }

  claim keeps_all(was, now)

  prove every start in was.starts { was.knows(:started(start)) and now.knows(:started(start)) }
  prove every author, made in was.edits { made.is_prefix_of(now.edits[author]) } by {
    prove every change in made { was.knows(:edited(change)) and now.knows(:edited(change)) }
  }
}

// The order in which facts arrived, and how often, leaves no trace.
pub proof fn same_facts_make_equal_histories(one: History, other: History) {
  require same_plant(one, other)
  require every fact: Fact { one.knows(fact) == other.knows(fact) }
  claim one == other

  knowing_more_keeps_all(one, other)
  knowing_more_keeps_all(other, one)
}

// How many starts a history has, and how many edits by each author. It has no gaps, so this says
// exactly which facts it holds.
pub data Version { starts: Size, edits: List<Size> }

// Whether a history at this version has some fact under the same number.
pub spec fn Version.covers(self, fact: Fact) -> Bool {
  match fact {
    :edited(change) => @edits.get(change.id.author) is some(count) and change.id.number <= count
    :started(start) => start.position < @starts
  }
}

pub fn History.new(take site: Frozen<Plant>, node_count: Size) -> History {
  History { site, starts: [], edits: List.filled(node_count, List<Edit>()) }
}

pub fn History.version(self) -> Version {
  claim result.starts == @starts.size and result.edits.size == @edits.size
  claim every author, made in @edits { result.edits[author] == made.size }

  Version { starts: @starts.size, edits: @edits.map(made => Size(made.size)) }
}

pub spec fn History.has_started(self, slab: Slab) -> Bool {
  any start in @starts { start.slab == slab }
}

pub fn History.started(self) -> List<Slab> {
  claim result.size == @starts.size and every at, start in @starts { result[at] == start.slab }
  claim every slab: Slab {
    result.count_of(slab) == if @has_started(slab) { 1 } else { 0 }
  }

  @starts.map(start => start.slab)
}

// The slabs that have lost their place.
pub fn History.lost_places(self) -> Set<Slab> {
  Set.of(@starts.flat_map(start => start.lost_places))
}

// Whether the mill hadn't heard of the edit at its latest start. Before any start, no edit is new.
pub fn History.is_new(self, id: EditId) -> Bool {
  @starts.last() is some(latest) and id.number > latest.heard[id.author]
}

spec fn History.is_next(self, fact: Fact) -> Bool {
  match fact {
    :edited(change) =>
      @edits.get(change.id.author) is some(made) and change.id.number == made.size + 1
    :started(start) => start.position == @starts.size
  }
}

// Adds a fact if it's the next one from its source, and returns whether it was.
pub fn History.learn(edit self, fact: Fact) -> Bool {
  claim if fact is :started(start) and start.position == (old @starts).size {
    result and @starts == old @starts + [start]
  }

  claim result == (old self).is_next(fact)
  claim every other: Fact {
    @knows(other) == ((old self).knows(other) or (result and other == fact))
  }

  match fact {
    :edited(made) => {
      if made.id.number != @edits[made.id.author].size + 1 { return false }
      if not made.request.is_valid(@site.slabs.size) {
        panic("a request names only the plant's slabs, and none twice")
      }

      if made.request is :withdraw(number) and not @can_withdraw(made.id.author, number) {
        panic("a withdrawal names an earlier put, batch or cancellation that still stands")
      }

      @edits[made.id.author].push(made)
      @latest_clock = max(@latest_clock, made.clock)
    }
    :started(start) => {
      if start.position != @starts.size { return false }
      if start.slab >= @site.slabs.size or @starts.any(earlier => earlier.slab == start.slab) {
        panic("the mill only starts slabs that are waiting")
      }

      @starts.push(start)
    }
  }

  true
}

// The edit that `author` would make next. It outranks every edit that's known here.
pub fn History.next_edit(self, author: NodeId, request: Request, is_forced: Bool = false) -> Edit {
  claim result.request == request and result.is_forced == is_forced and result.id.author == author
  claim every heard: Edit {
    if @has_edit(heard) { result.outranks(heard) and result.id != heard.id }
  }

  id = EditId { author, number: @edits[author].size + 1 }
  Edit { id, clock: @latest_clock + 1, request, is_forced }
}

pub spec fn History.is_withdrawn(self, id: EditId) -> Bool {
  any made in @edits {
    any change in made { change.withdraws(id) }
  }
}

pub spec fn History.is_withdrawn_by(self, id: EditId, by: EditId) -> Bool {
  any made in @edits {
    any change in made { change.id == by and change.withdraws(id) }
  }
}

// Whether `author` has made an edit with this number, which is neither withdrawn nor a withdrawal.
pub fn History.can_withdraw(self, author: NodeId, number: Int) -> Bool {
  claim result
    == (not @is_withdrawn(EditId { author, number }) and any change in @edits[author] {
      change.id.number == number and change.request is not :withdraw(_)
    })

  made = @edits[author]
  1 <= number <= made.size
    and made[number - 1].request is not :withdraw(_)
    and not made.any(change => change.request == :withdraw(number))
}

// For each edit that's withdrawn, the edit that withdrew it.
pub fn History.withdrawals(self) -> Map<EditId, EditId> {
  claim every id: EditId { result.has(id) == @is_withdrawn(id) }
  claim every id, by in result { @is_withdrawn_by(id, by) }

  var withdrawals = Map<EditId, EditId>()
  for made in @edits {
    for change in made {
      if change.request is :withdraw(number) {
        withdrawals[EditId { author: change.id.author, number }] = change.id
      }
    }
  }

  withdrawals
}

pub fn History.newest_first(self) -> List<Edit> {
  // It has every known edit once, and no two of them tie.
  claim every change: Edit { result.has(change) == @has_edit(change) }
  claim is_newest_first(result)

  var edits = @edits.flatten()
  edits.sort_by(made => made.rank())
  proof ids_differ(@edits)
  edits.reverse()
  edits
}

proof fn ids_differ(edits: [List<Edit>]) {
  require is_numbered(edits)

  spec all = edits.flat_map(made => made)
  claim all.all_distinct(change => change.id)
  claim every change in all { change.id.author < edits.size }

  if edits.size > 0 { ids_differ(edits[..edits.size - 1]) }
}

pub spec fn is_newest_first(edits: [Edit]) -> Bool {
  every j in 0..edits.size {
    every i in 0..j { edits[i].outranks(edits[j]) }
  }
}

// The facts that a node at `version` lacks. Each comes after all the edits that its author had
// heard of, so a node that saves only some of them, from the front, still has a history that makes
// sense.
pub fn History.facts_since(self, version: Version) -> List<Fact> {
  claim every fact: Fact {
    result.has(fact) == (@knows(fact) and not version.covers(fact))
  }

  var unheard = List<Edit>()
  for author, made in @edits {
    invariant every change: Edit {
      unheard.has(change)
        == (change.id.author < author and @has_edit(change) and not version.covers(:edited(change)))
    }

    unheard.extend(after(made, version.edits[author]))
  }

  unheard.sort_by(made => made.rank())
  unheard.map(made => Fact.edited(made))
    + after(@starts, version.starts).map(start => Fact.started(start))
}

// The other node may know more than this one does.
fn after<T>(items: [T], known: Size) -> [T] { items[min(known, items.size)..] }
