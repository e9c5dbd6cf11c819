// Works out the order that overlapping batches force on their slabs.
import ./plant { Slab }

// Cuts linked batches into a line of blocks, so that each batch is either a run of whole blocks or
// inside one. Only this line and its reverse can work. Returns none if there's no such line.
pub fn line_up(batches: [List<Slab>]) -> List<List<Slab>>? {
  var batches_of = Map<Slab, List<Int>>()
  for number, batch in batches {
    for slab in batch { batches_of.get_or_insert(slab, []).push(number) }
  }

  // Starting with the largest means that no later batch can surround the whole line.
  largest = batches.find_max_by(batch => batch.size) else panic("there are no batches")
  var line = Line {}, placed: List<Int> = [largest], is_placed = List.filled(batches.size, false)
  line.add_block(batches[largest], 0)
  is_placed[largest] = true

  // A batch only comes to cross a block's edge when one that shares a slab with it is placed.
  while placed.pop() is some(latest) {
    for number in Set.of(batches[latest].flat_map(slab => batches_of[slab])) {
      if is_placed[number] or not line.is_crossed_by(batches[number]) { continue }
      if not line.place(batches[number]) { return none }
      is_placed[number] = true
      placed.push(number)
    }
  }

  line.blocks()
}

// The places from `start` up to `end`. They can be negative, since a line grows both ways.
data Span { start: Int, end: Int }

// Only blocks have places, so placing a batch touches no slabs but its own.
type Line {
  whole: Span = Span { start: 0, end: 0 },
  spans: List<Span> = [],  // One for each block, in the order they were made.
  block_of: Map<Slab, Int> = Map(),
}

// It isn't if the batch is inside one block, or off the line altogether.
fn Line.is_crossed_by(self, batch: [Slab]) -> Bool {
  batch.any(slab => @block_of.get(slab) != @block_of.get(batch[0]))
}

// Makes the batch a run of whole blocks, by splitting the blocks at its ends. Returns false if
// something else is in its way, and then the line is of no more use.
fn Line.place(edit self, batch: [Slab]) -> Bool {
  // Its slabs that aren't on the line yet go at the end that it reaches.
  outside = batch.filter(slab => not @block_of.has(slab))
  if not outside.is_empty() {
    start = if @reaches_end(batch) { @whole.end } else { @whole.start - outside.size }
    @add_block(outside, start)
  }

  parts = @parts(batch)
  (head, tail) = (parts[0], parts[parts.size - 1])
  (first, last) = (@block_of[head[0]], @block_of[tail[0]])
  run = Span { start: @spans[first].end - head.size, end: @spans[last].start + tail.size }
  if run.end - run.start != batch.size { return false }

  @spans[first].end = run.start
  @spans[last].start = run.end
  @add_block(head, run.start)
  @add_block(tail, run.end - tail.size)
  true
}

// Whether the batch has the whole of the line's last block, or lies only in that one.
fn Line.reaches_end(self, batch: [Slab]) -> Bool {
  parts = @parts(batch)
  tail = parts[parts.size - 1]
  span = @spans[@block_of[tail[0]]]
  span.end == @whole.end and (parts.size == 1 or tail.size == span.end - span.start)
}

// Those of the slabs that are on the line, grouped by block, from the line's start to its end.
fn Line.parts(self, slabs: [Slab]) -> List<List<Slab>> {
  on_line = slabs.filter(slab => @block_of.has(slab))
  on_line.sorted_by(slab => @start_of(slab)).group_by(slab => @block_of[slab]).values()
}

fn Line.start_of(self, slab: Slab) -> Int { @spans[@block_of[slab]].start }

fn Line.blocks(self) -> List<List<Slab>> { @parts(@block_of.keys()) }

fn Line.add_block(edit self, slabs: [Slab], start: Int) {
  end = start + slabs.size
  for slab in slabs { @block_of[slab] = @spans.size }
  @spans.push(Span { start, end })
  @whole = Span { start: min(@whole.start, start), end: max(@whole.end, end) }
}
