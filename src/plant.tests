fn findings(widths: [Millimeters]) -> List<(Int, Int)> {
  slabs = widths.map(width => SlabDetails { name: "", width })
  plant = Plant { slabs, limits: Limits { widen: 50, narrow: 200 } }
  queue: List<Slab> = List.filled_by(widths.size, slab => Size(slab))
  plant.find_violations(queue).map(found => (found.position, found.change))
}

test "a change right at a limit is allowed" { expect findings([1000, 1050, 850]) == [] }

test "widening and narrowing each have their own limit" {
  expect findings([1000, 1051, 951, 750]) == [(1, 51), (3, -201)]
}

test "a queue of one slab or none has no width changes" {
  expect findings([]) == [] and findings([1000]) == []
}

test "the widest change doesn't overflow" {
  widest = Int.max_value()
  expect findings([0, widest, 0]) == [(1, widest), (2, -widest)]
}
