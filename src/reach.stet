// Finds the rules that can bear on whether two slabs are neighbors, so that the search for what to
// drop needn't try the others.
import ./order { Rule }
import ./plant { Slab }

pub type Reach {
  turns: Map<Slab, Turn>,
  footprints: List<Footprint>,  // One for each rule.
}

// When a waiting slab would roll if no rule moved any, counting from 0, or else `front`.
type Turn = Int

const front: Turn = -1  // The slab that the mill started last.

// A part of the original order, including both ends.
data Stretch { first: Turn, last: Turn }

data Footprint { kind: Kind, turns: List<Turn>, stretch: Stretch }

type Kind =
  | true_put  // The original order already obeys it.
  | pull      // It brings slabs forward.
  | batch

// `waiting` is in the original order.
pub fn Reach.new(last_started: Slab?, waiting: [Slab], rules: [Rule]) -> Reach {
  var turns = Map.of_pairs(List.filled_by(waiting.size, at => (waiting[at], at)))
  if last_started is some(slab) { turns[slab] = front }
  Reach { footprints: rules.map(rule => footprint_of(rule, turns)), turns }
}

fn footprint_of(rule: Rule, turn_of: Map<Slab, Turn>) -> Footprint {
  turns: List<Turn> = match rule {
    :before(first, second) => [turn_of[first], turn_of[second]]
    :together(batch) => batch.map(slab => turn_of[slab])
    :next(batch) => batch.map(slab => turn_of[slab]) + [front]
  }

  kind: Kind = match rule {
    :before(_, _) if turns[0] < turns[1] => :true_put
    :before(_, _) | :next(_) => :pull
    :together(_) => :batch
  }

  Footprint { kind, stretch: stretch_between(turns), turns }
}

// For each rule, whether leaving it out could change whether `to` comes just after `from`, even
// along with others. That includes letting an overruled rule come back.
//
// It's enough to find a stretch around the two slabs that no rule ties to a slab outside it. Then
// its slabs stay back to back, and only the rules within it can order them or overrule each other.
// That's `inner`. But a true put only ties its slabs together if something could carry the second
// past the first, and `outer` is there to tell which could never come to that. Both are grown over
// every rule that isn't left out, kept or not, so this holds whichever of those end up kept.
//
// For example, slabs A to H are waiting, and the question is whether C comes just after D:
//
//   1. put D before C
//   2. put F before A
//   3. put D before H     These give F A B D C E G H.
//
// Rule 2 carries F over C and D, so `outer` grows to A..F. Nothing moves across its ends, so H
// stays behind D, and rule 3 does nothing. Rule 2 names neither C nor D, so `inner` stays C..D, and
// only rule 1 bears on them. But if rule 3 is "put D before F", it lies within `outer`, and F takes
// D along, which gives D F A B C E G H. Then `inner` grows to C..F by rule 3, and to A..F by rule
// 2, so all three bear on them.
pub fn Reach.bearing_on(self, from: Slab, to: Slab, is_left_out: [Bool]) -> List<Bool> {
  ends = stretch_between([@turns[from], @turns[to]])

  // No slab moves into this stretch or out of it, so a true put with one end outside stays true.
  outer = @grow(
    ends,
    is_left_out,
    (other, stretch) => other.kind is not :true_put and other.stretch.overlaps(stretch),
  )

  // Slabs may pass over this one, but nothing ties its own to others, so they stay back to back.
  inner = @grow(
    ends,
    is_left_out,
    (other, stretch) => outer.covers(other.stretch) and other.count_in(stretch) > 0,
  )

  @footprints.map(other => inner.covers(other.stretch))
}

// Grows the stretch until it covers every rule that disturbs it. A batch that has all of its slabs
// never does, since it moves them as one.
fn Reach.grow(
  self,
  from: Stretch,
  is_left_out: [Bool],
  disturbs: fn(Footprint, Stretch) -> Bool,
) -> Stretch {
  var stretch = from
  loop {
    was = stretch
    for at, other in @footprints {
      if is_left_out[at] or not disturbs(other, stretch) or other.is_batch_of_all(stretch) {
        continue
      }

      stretch = Stretch {
        first: min(stretch.first, other.stretch.first),
        last: max(stretch.last, other.stretch.last),
      }
    }

    if stretch == was { return stretch }
  }
}

fn Footprint.count_in(self, stretch: Stretch) -> Int {
  @turns.count(turn => stretch.first <= turn <= stretch.last)
}

fn Footprint.is_batch_of_all(self, stretch: Stretch) -> Bool {
  @kind is :batch and @count_in(stretch) == stretch.last - stretch.first + 1
}

fn stretch_between(turns: [Turn]) -> Stretch {
  Stretch { first: turns.min() else panic("no slabs"), last: turns.max() else panic("no slabs") }
}

fn Stretch.overlaps(self, other: Stretch) -> Bool { @first <= other.last and other.first <= @last }

fn Stretch.covers(self, other: Stretch) -> Bool { @first <= other.first and other.last <= @last }
