// Finds the rules that can bear on whether two slabs are neighbors, so that the search for what to
// drop needn't try the others.
import ./order { Rule }
import ./plant { Neighbors, Slab }

pub type Reach {
  places: Map<Slab, Place>,
  footprints: List<Footprint>,  // One for each rule.
}

// A waiting slab's position in the original order, or else `front`.
type Place = Int

const front: Place = -1  // The slab that the mill started last.

// A part of the original order, including both ends.
data Stretch { first: Place, last: Place }

data Footprint { kind: Kind, places: List<Place>, stretch: Stretch }

type Kind =
  | true_put  // The original order already obeys it.
  | pull      // It brings slabs forward.
  | batch

// `waiting` is in the original order.
pub fn Reach.new(last_started: Slab?, waiting: [Slab], rules: [Rule]) -> Reach {
  var places = Map.of_pairs(List.filled_by(waiting.size, at => (waiting[at], at)))
  if last_started is some(slab) { places[slab] = front }
  Reach { footprints: rules.map(rule => footprint_of(rule, places)), places }
}

fn footprint_of(rule: Rule, place_of: Map<Slab, Place>) -> Footprint {
  places: List<Place> = match rule {
    :before(first, second) => [place_of[first], place_of[second]]
    :together(batch) => batch.map(slab => place_of[slab])
    :next(batch) => batch.map(slab => place_of[slab]) + [front]
  }

  kind: Kind = match rule {
    :before(_, _) if places[0] < places[1] => :true_put
    :before(_, _) | :next(_) => :pull
    :together(_) => :batch
  }

  Footprint { kind, stretch: stretch_between(places), places }
}

// For each rule, whether leaving it out could change whether the pair are neighbors, even along
// with others. That includes letting an overruled rule come back.
pub fn Reach.bearing_on(self, pair: Neighbors, is_left_out: [Bool]) -> List<Bool> {
  ends = stretch_between([@places[pair.from], @places[pair.to]])

  // No slab moves into this stretch or out of it, so a true put that leaves it stays true.
  outer = @grow(
    ends,
    is_left_out,
    (other, stretch) => other.kind is not :true_put and other.stretch.overlaps(stretch),
  )

  // Slabs may pass over this one, but nothing ties its own to others, so they stay back to back.
  inner = @grow(
    ends,
    is_left_out,
    (other, stretch) => outer.covers(other.stretch) and other.count_in(stretch) > 0,
  )

  @footprints.map(other => inner.covers(other.stretch))
}

// Grows the stretch until it covers every rule that disturbs it. A batch that has all of its slabs
// never does, since it moves them as one.
fn Reach.grow(
  self,
  from: Stretch,
  is_left_out: [Bool],
  disturbs: fn(Footprint, Stretch) -> Bool,
) -> Stretch {
  var stretch = from
  loop {
    was = stretch
    for at, other in @footprints {
      if is_left_out[at] or not disturbs(other, stretch) or other.is_batch_of_all(stretch) {
        continue
      }

      stretch = Stretch {
        first: min(stretch.first, other.stretch.first),
        last: max(stretch.last, other.stretch.last),
      }
    }

    if stretch == was { return stretch }
  }
}

fn Footprint.count_in(self, stretch: Stretch) -> Int {
  @places.count(place => stretch.first <= place <= stretch.last)
}

fn Footprint.is_batch_of_all(self, stretch: Stretch) -> Bool {
  @kind is :batch and @count_in(stretch) == stretch.last - stretch.first + 1
}

fn stretch_between(places: [Place]) -> Stretch {
  Stretch { first: places.min() else panic("no slabs"), last: places.max() else panic("no slabs") }
}

fn Stretch.overlaps(self, other: Stretch) -> Bool { @first <= other.last and other.first <= @last }

fn Stretch.covers(self, other: Stretch) -> Bool { @first <= other.first and other.last <= @last }
