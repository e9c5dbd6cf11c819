// What nodes tell each other and save. A fact never changes once it's made.
import ./plant { Slab, Violation }

pub type NodeId = Size

pub const mill: NodeId = 0  // The other nodes are planners.

pub type Request =
  | before(Slab, Slab)    // Roll the first at some time before the second.
  | together(List<Slab>)  // Roll these back to back, in any order.
  | cancel(Slab)
  | withdraw(number: Int)  // Take back the same author's edit with this number.

pub spec fn Request.slabs(self) -> [Slab] {
  match self {
    :before(first, second) => [first, second]
    :together(batch) => batch
    :cancel(slab) => [slab]
    :withdraw(_) => []
  }
}

// It names only the plant's slabs, and none twice.
pub spec fn Request.makes_sense(self, slab_count: Int) -> Bool {
  @slabs().all_distinct(slab => slab) and every slab in @slabs() { slab < slab_count }
}

pub fn Request.is_valid(self, slab_count: Size) -> Bool {
  claim result == @makes_sense(slab_count)

  match self {
    :before(first, second) => first != second and max(first, second) < slab_count
    :together(batch) => batch.all(slab => slab < slab_count) and are_distinct(batch)
    :cancel(slab) => slab < slab_count
    :withdraw(_) => true
  }
}

fn are_distinct(slabs: [Slab]) -> Bool {
  claim result == slabs.all_distinct(slab => slab)

  var seen = Set<Slab>()
  for slab in slabs {
    if not seen.add(slab) { return false }
  }

  true
}

// Each node numbers its own edits, from 1.
pub data EditId { author: NodeId, number: Int }

// `clock` is a Lamport clock: it's higher than that of every edit that the author had heard of.
// A forced request is never dropped for width.
pub data Edit { id: EditId, clock: Int, request: Request, is_forced: Bool = false }

// Newer edits have higher ranks. A rank has the whole id in it, so no two edits have the same one.
pub fn Edit.rank(self) -> (Int, Int, Int) { (@clock, -@id.author, @id.number) }

// Which of two edits wins. On equal clocks, it's the one from the node that was declared first.
pub spec fn Edit.outranks(self, other: Edit) -> Bool {
  if @clock != other.clock { return @clock > other.clock }
  if @id.author != other.id.author { return @id.author < other.id.author }
  @id.number > other.id.number
}

pub spec fn Edit.withdraws(self, id: EditId) -> Bool {
  @id.author == id.author and @request == :withdraw(id.number)
}

// Why a request isn't carried out in full.
pub type Reason =
  | too_late(Slab)  // The mill had already started this slab, or last split the batch after it.
  | canceled(Slab)
  | overruled(List<EditId>)  // It contradicts these newer edits, taken together.
  | too_steep(Violation)     // It would break a width limit between these slabs.
  | withdrawn(by: EditId)

// The mill started `slab` at `position` in the queue. `closed` has the requests that it had already
// dropped and has now rolled past, so that nobody takes them for ones that came too late. It also
// has those that it had dropped for width, which stay dropped from now on.
pub data Start {
  position: Size,
  slab: Slab,
  heard: List<Size>,  // How many of each author's edits the mill had heard of.
  closed: List<(EditId, Reason)> = [],
  lost_places: List<Slab> = [],  // The canceled slabs that lose their place with this start.
}

pub type Fact = edited(Edit) | started(Start)

// The node that made the fact.
pub spec fn Fact.source(self) -> NodeId {
  match self {
    :edited(change) => change.id.author
    :started(_) => mill
  }
}

// Whether they're different edits with the same id, or different starts at the same position.
pub spec fn Fact.clashes_with(self, other: Fact) -> Bool {
  self != other and match (self, other) {
    (:edited(a), :edited(b)) => a.id == b.id
    (:started(a), :started(b)) => a.position == b.position
    else => false
  }
}
