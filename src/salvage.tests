fn left_of(request: Request, started: [Slab], canceled: [Slab]) -> (Outcome, Rule?) {
  positions = Map.of_pairs(List.filled_by(started.size, at => (started[at], at)))
  left = remainder(Progress { started: positions, canceled: Set.of(canceled) }, request)
  (left.outcome, left.rule)
}

// The request, the slabs that have started and those that are canceled.
test left_of {
  :cancel(1), [0], [1]                   => (:kept, none)
  :cancel(0), [0], []                    => (:dropped(:too_late(0)), none)

  :before(2, 1), [0], []                 => (:kept, :before(2, 1))
  :before(2, 1), [2], []                 => (:kept, none)
  :before(2, 1), [2, 1], []              => (:kept, none)
  :before(2, 1), [1], []                 => (:dropped(:too_late(1)), none)
  :before(2, 1), [1, 2], []              => (:dropped(:too_late(1)), none)
  :before(2, 1), [], [1]                 => (:dropped(:canceled(1)), none)
  :before(2, 1), [1], [2]                => (:dropped(:canceled(2)), none)

  :together([1, 2, 3]), [0], []          => (:kept, :together([1, 2, 3]))
  :together([1, 2, 3]), [0, 2], []       => (:kept, :next([1, 3]))
  :together([1, 2, 3]), [3, 1, 2, 0], [] => (:kept, none)
  :together([1, 2, 3]), [], [2]          => (:salvaged(:canceled(2)), :together([1, 3]))
  :together([1, 2, 3]), [1], [2]         => (:salvaged(:canceled(2)), :next([3]))
  :together([1, 2, 3]), [], [2, 3]       => (:dropped(:canceled(2)), none)
  :together([1, 2, 3]), [], [1, 2, 3]    => (:dropped(:canceled(1)), none)
  :together([1, 2, 3]), [1, 0], []       => (:salvaged(:too_late(1)), :together([2, 3]))
  :together([1, 2, 3]), [1, 0, 3], []    => (:salvaged(:too_late(1)), :next([2]))
  :together([1, 2, 3]), [1, 0, 3, 2], [] => (:salvaged(:too_late(1)), none)
  :together([1, 2, 3]), [2, 1, 0], []    => (:dropped(:too_late(1)), none)
  :together([1, 2, 3]), [1, 0], [2]      => (:dropped(:too_late(1)), none)
}
