// The rules that every node follows, with no network or disk of its own.
//
// A node keeps asking its peers for the facts that it lacks, so it needs no acknowledgments, and a
// lost message costs only time. Whatever runs it must append each fact that it returns to a journal
// before calling it again, and before rolling a slab or confirming an edit. Otherwise a crash could
// make it reuse the number of a fact that others have seen.
import ./facts { Edit, Fact, NodeId, Request, Start }
import ./history { History, Version, keeps_all }
import ./plan { Plan }
import ./plant { Plant, Slab }
import ./starts

pub type Message = ask(Version) | tell(List<Fact>)

pub spec fn Message.carries(self, fact: Fact) -> Bool { self is :tell(news) and news.has(fact) }

pub data Response { to_save: List<Fact> = [], reply: Message? = none }

pub type Node { pub readonly id: NodeId, pub readonly known: History }
  claim every method { keeps_all((old self).known, @known) }
  claim every method { @id == (old self).id }

// `saved` is exactly what was learned between `was` and `now`.
pub spec fn has_learned(was: History, now: History, saved: [Fact]) -> Bool {
  every fact: Fact { saved.has(fact) == (now.knows(fact) and not was.knows(fact)) }
}

// Starts a node from its journal, which is empty the first time.
pub fn recover(id: NodeId, site: Frozen<Plant>, node_count: Size, journal: [Fact]) -> Node {
  // It knows every fact in its journal, and no other.
  claim every fact: Fact { result.known.knows(fact) == journal.has(fact) }
  claim result.id == id
  claim result.known.site == site and result.known.edits.size == node_count

  var known = History(site, node_count)
  for fact in journal {
    if not known.learn(fact) {
      panic("a journal has its facts in the order they were learned")
    }
  }

  Node { id, known }
}

// A node that has saved all that it knows comes back from a crash exactly as it was.
pub proof fn recovery_restores_the_node(was: Node, journal: [Fact]) {
  require every fact: Fact { was.known.knows(fact) == journal.has(fact) }
  claim if recover(was.id, was.known.site, was.known.edits.size, journal) returns now { now == was }

  if recover(was.id, was.known.site, was.known.edits.size, journal) returns now {
    history.same_facts_make_equal_histories(was.known, now.known)
  }
}

pub fn Node.current_plan(self) -> Plan {
  // A slab that this node has ever known to have started is still at the same position.
  claim every earlier: History {
    if keeps_all(earlier, @known) { begins_with(result.queue, earlier.starts) }
  }

  plan.merge(@known)
}

spec fn begins_with(queue: [Slab], starts: [Start]) -> Bool {
  starts.size <= queue.size and every at, start in starts { queue[at] == start.slab }
}

pub data NothingToWithdraw { number: Int }

pub spec fn Node.refuses(self, request: Request) -> Bool {
  request is :withdraw(number) and not @known.can_withdraw(@id, number)
}

// Any valid put, batch or cancellation is accepted. One that can't be carried out is reported by
// the plan.
pub fn Node.submit(edit self, request: Request, is_forced: Bool = false) -> Fact {
  claim fails == (old self).refuses(request)
  claim if succeeds { has_learned(old @known, @known, [result]) } else { @known == old @known }
  claim if succeeds {
    result is :edited(made)
      and made.request == request
      and made.is_forced == is_forced
      and made.id.author == @id
      and every heard: Edit {
        if (old @known).has_edit(heard) { made.outranks(heard) }
      }
  }

  if request is :withdraw(number) and not @known.can_withdraw(@id, number) {
    fail NothingToWithdraw { number }
  }

  @originate(:edited(@known.next_edit(@id, request, is_forced)))
}

// Starts the first waiting slab of the mill's own plan, if there is one.
pub fn Node.start_next(edit self) -> Fact? {
  require @id == facts.mill
  claim match result {
    some(fact) => fact is :started(_) and has_learned(old @known, @known, [fact])
    none => @known == old @known
  }

  // From now on, the edits that are new are just those that the mill hasn't heard of yet.
  claim if result is some(:started(start)) { start.heard == (old @known).version().edits }

  @originate(:started(try starts.next_start(@known)))
}

fn Node.originate(edit self, take fact: Fact) -> Fact {
  if not @known.learn(fact) { panic("a node's own fact is always its next") }
  fact
}

// What to send to each peer from time to time.
pub fn Node.question(self) -> Message { :ask(@known.version()) }

pub fn Node.receive(edit self, message: Message) -> Response {
  // What it returns for saving is all that it learned, and it only learns what it's told.
  claim has_learned(old @known, @known, result.to_save)
  claim every fact in result.to_save { message.carries(fact) }

  // It answers a question with exactly the facts that it knows and the asker lacks.
  claim every fact: Fact {
    (result.reply is some(reply) and reply.carries(fact))
      == (message is :ask(version) and (old @known).knows(fact) and not version.covers(fact))
  }

  var response = Response {}
  match message {
    :ask(version) => {
      unheard = @known.facts_since(version)
      if not unheard.is_empty() { response.reply = :tell(unheard) }
    }
    :tell(news) => for fact in news {
      if @known.learn(fact) { response.to_save.push(fact) }
    }
  }

  response
}
