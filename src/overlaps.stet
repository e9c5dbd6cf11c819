// Works out the order that overlapping batches force on their items.
import ./order { Block, Item }

// Cuts linked batches into a line of blocks, so that each batch is either a run of whole blocks or
// inside one. Only this line and its reverse can work. Returns none if there's no such line.
pub fn line_up(batches: [List<Item>]) -> List<Block>? {
  var batches_of = Map<Item, List<Int>>()
  for number, batch in batches {
    for item in batch { batches_of.get_or_insert(item, []).push(number) }
  }

  // Starting with the largest means that no later batch can surround the whole line.
  largest = batches.find_max_by(batch => batch.size) else panic("there are no batches")
  var line = Line {}, fitted: List<Int> = [largest], is_fitted = List.filled(batches.size, false)
  line.add_block(batches[largest], 0)
  is_fitted[largest] = true

  // A batch only comes to cross a block's edge when one that shares an item with it is fitted.
  while fitted.pop() is some(latest) {
    for number in Set.of(batches[latest].flat_map(item => batches_of[item])) {
      if is_fitted[number] or not line.is_crossed_by(batches[number]) { continue }
      if not line.fit(batches[number]) { return none }
      is_fitted[number] = true
      fitted.push(number)
    }
  }

  line.blocks()
}

// The slots from `start` up to `end`. They can be negative, since a line grows both ways.
data Span { start: Int, end: Int }

// Only blocks have slots, so fitting a batch touches no items but its own.
type Line {
  whole: Span = Span { start: 0, end: 0 },
  spans: List<Span> = [],  // One for each block, in the order they were made.
  block_of: Map<Item, Int> = Map(),
}

// It isn't if the batch is inside one block, or off the line altogether.
fn Line.is_crossed_by(self, batch: [Item]) -> Bool {
  batch.any(item => @block_of.get(item) != @block_of.get(batch[0]))
}

// Makes the batch a run of whole blocks, by splitting the blocks at its ends. Returns false if
// something else is in its way, and then the line is of no more use.
fn Line.fit(edit self, batch: [Item]) -> Bool {
  // Its items that aren't on the line yet go at the end that it reaches.
  outside = batch.filter(item => not @block_of.has(item))
  if not outside.is_empty() {
    start = if @reaches_end(batch) { @whole.end } else { @whole.start - outside.size }
    @add_block(outside, start)
  }

  parts = @parts(batch)
  (head, tail) = (parts[0], parts[parts.size - 1])
  (first, last) = (@block_of[head[0]], @block_of[tail[0]])
  run = Span { start: @spans[first].end - head.size, end: @spans[last].start + tail.size }
  if run.end - run.start != batch.size { return false }

  @spans[first].end = run.start
  @spans[last].start = run.end
  @add_block(head, run.start)
  @add_block(tail, run.end - tail.size)
  true
}

// Whether the batch has the whole of the line's last block, or lies only in that one.
fn Line.reaches_end(self, batch: [Item]) -> Bool {
  parts = @parts(batch)
  tail = parts[parts.size - 1]
  span = @spans[@block_of[tail[0]]]
  span.end == @whole.end and (parts.size == 1 or tail.size == span.end - span.start)
}

// Those of the items that are on the line, grouped by block, from the line's start to its end.
fn Line.parts(self, items: [Item]) -> List<List<Item>> {
  on_line = items.filter(item => @block_of.has(item))
  on_line.sorted_by(item => @start_of(item)).group_by(item => @block_of[item]).values()
}

fn Line.start_of(self, item: Item) -> Int { @spans[@block_of[item]].start }

fn Line.blocks(self) -> List<Block> { @parts(@block_of.keys()) }

fn Line.add_block(edit self, items: [Item], start: Int) {
  end = start + items.size
  for item in items { @block_of[item] = @spans.size }
  @spans.push(Span { start, end })
  @whole = Span { start: min(@whole.start, start), end: max(@whole.end, end) }
}
