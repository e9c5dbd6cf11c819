import ./models { level_plant }

fn History.make(edit self, author: NodeId, request: Request) -> Edit {
  made = @next_edit(author, request)
  expect @learn(:edited(made))
  made
}

fn History.catch_up(edit self, other: History) {
  for fact in other.facts_since(@version()) { expect @learn(fact) }
}

test "a fact that's repeated or out of turn is ignored" {
  var ann = History(level_plant(3), 2), other = History(level_plant(3), 2)
  first = ann.make(1, :cancel(0))
  second = ann.make(1, :cancel(1))
  expect not other.learn(:edited(second))
  expect other.learn(:edited(first)) and not other.learn(:edited(first))

  start = Fact.started(Start { position: 0, slab: 2, heard: [0, 0] })
  expect not other.learn(:started(Start { position: 1, slab: 1, heard: [0, 0] }))
  expect other.learn(start) and not other.learn(start)
  expect other.version() == Version { starts: 1, edits: [0, 1] }
}

test "an edit outranks those its author had heard of, and a tie goes to the first node" {
  var ann = History(level_plant(3), 3), bob = History(level_plant(3), 3)
  first = ann.make(1, :before(0, 1))
  tied = bob.make(2, :before(1, 0))
  bob.catch_up(ann)
  reply = bob.make(2, :before(1, 0))
  expect bob.newest_first() == [reply, first, tied]
}

test "a peer is sent only what it lacks, with causes before their effects" {
  var ann = History(level_plant(3), 3), bob = History(level_plant(3), 3)
  first = bob.make(2, :cancel(0))
  ann.catch_up(bob)
  start = Fact.started(Start { position: 0, slab: 2, heard: [0, 0, 0] })
  expect ann.learn(start)
  second = ann.make(1, :cancel(1))
  expect ann.facts_since(History(level_plant(3), 3).version())
    == [:edited(first), :edited(second), start]
  expect ann.facts_since(bob.version()) == [:edited(second), start]
  expect bob.facts_since(ann.version()) == []
}

type Peer = Int where 0 <= it <= 2
type Step = make(Peer) | pull(Peer, Peer)

test "histories end up equal, whatever route the facts took" (steps: List<Step>) {
  var all = List.filled(3, History(level_plant(2), 3))
  for step in steps + [:pull(0, 1), :pull(0, 2), :pull(1, 0), :pull(2, 0)] {
    match step {
      :make(peer) => _ = all[peer].make(peer, :before(0, 1))
      :pull(to, from) => {
        source = copy all[from]
        all[to].catch_up(source)
      }
    }
  }

  expect all[0] == all[1] and all[1] == all[2]
  expect all[0].newest_first().size == steps.count(step => step is :make(_))
}
