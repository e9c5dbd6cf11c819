// The rules that every node follows, with no network or disk of its own.
//
// A node keeps asking its peers for the facts that it lacks, so it needs no acknowledgments, and a
// lost message costs only time. Whatever runs it must append each fact that it returns to a journal
// before calling it again, and before rolling a slab or confirming an edit. Otherwise a crash could
// make it reuse the number of a fact that others have seen.
import ./facts { Fact, NodeId, Request, Start }
import ./history { History, Version, keeps_all }
import ./plan { Plan }
import ./plant { Slab }

pub type Message = ask(Version) | tell(List<Fact>)

pub data Response { to_save: List<Fact> = [], reply: Message? = none }

pub type Node { pub readonly id: NodeId, pub readonly known: History }
  claim every method { keeps_all((old self).known, @known) }

// Starts a node from its journal, which is empty the first time.
pub fn recover(id: NodeId, slab_count: Size, node_count: Size, journal: [Fact]) -> Node {
  var known = History(slab_count, node_count)
  for fact in journal {
    if not known.learn(fact) {
      panic("a journal has its facts in the order they were learned")
    }
  }

  Node { id, known }
}

pub fn Node.current_plan(self) -> Plan {
  // A slab that this node has ever known to have started is still in the same place.
  claim every earlier: History {
    if keeps_all(earlier, @known) { begins_with(result.queue, earlier.starts) }
  }

  plan.merge(@known)
}

spec fn begins_with(queue: [Slab], starts: [Start]) -> Bool {
  starts.size <= queue.size and every at, start in starts { queue[at] == start.slab }
}

// Any request is accepted. One that can't be carried out is reported by the plan.
pub fn Node.submit(edit self, request: Request) -> Fact {
  @originate(:edited(@known.next_edit(@id, request)))
}

// Starts the first waiting slab of the mill's own plan, if there is one.
pub fn Node.start_next(edit self) -> Fact? {
  require @id == facts.mill

  @originate(:started(try @current_plan().next_start()))
}

fn Node.originate(edit self, take fact: Fact) -> Fact {
  if not @known.learn(fact) { panic("a node's own fact is always its next") }
  fact
}

// What to send to each peer from time to time.
pub fn Node.question(self) -> Message { :ask(@known.version()) }

pub fn Node.receive(edit self, message: Message) -> Response {
  var response = Response {}
  match message {
    :ask(version) => {
      unheard = @known.facts_since(version)
      if not unheard.is_empty() { response.reply = :tell(unheard) }
    }
    :tell(news) => for fact in news {
      if @known.learn(fact) { response.to_save.push(fact) }
    }
  }

  response
}
