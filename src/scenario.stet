// Reads a scenario: the plant, the planners, and then what happens. README.md has the format.
import ./facts { NodeId, Request }
import ./plant { Limits, Plant, Slab, SlabDetails }

pub type Action =
  | submit(NodeId, Request, is_forced: Bool)
  | start(count: Size)
  | wait(ticks: Size)
  | offline(NodeId)
  | online(NodeId)
  | crash(NodeId)
  | restart(NodeId)
  | show(NodeId)

pub data Step { line_number: Int, action: Action }
pub data Scenario { site: Plant, node_names: List<Text>, steps: List<Step> }

pub data Invalid { message: Text }

pub fn parse(text: Str) -> Scenario {
  var parser = Parser { nodes: Set.of([Text("mill")]) }
  for index, line in text.lines() {
    parser.read_line(index + 1, line.cut('#').0.words().list()) catch e {
      fail Invalid { message: "line {index + 1}: {e.message}" }
    }
  }

  limits = parser.limits else fail Invalid { message: "there's no line `limits widen N narrow N`" }
  Scenario {
    site: Plant { slabs: parser.slabs.values(), limits },
    node_names: parser.nodes.keys(),
    steps: parser.steps,
  }
}

// A slab's or a node's number is its position in `slabs` or `nodes`.
type Parser {
  limits: Limits? = none,
  slabs: Map<Text, SlabDetails> = Map(),
  nodes: Set<Text>,
  steps: List<Step> = [],
}

fn Parser.read_line(edit self, line_number: Int, words: [Str]) {
  if words.any(word => word.chars.any(c => c.is_unsafe_to_print())) {
    fail Invalid { message: "it has a control character" }
  }

  match words {
    [] => {}
    ["limits" | "slab" | "planner", ..] => @declare(words)
    else => @steps.push(Step { line_number, action: @action(words) })
  }
}

fn Parser.declare(edit self, words: [Str]) {
  if not @steps.is_empty() {
    fail Invalid { message: "`{words[0]}` has to come before any event" }
  }

  match words {
    ["limits", "widen", widen, "narrow", narrow] => @set_limits(widen, narrow, false)
    ["limits", "widen", widen, "narrow", narrow, "enforce"] => @set_limits(widen, narrow, true)
    ["slab", name, width] => {
      if @slabs.has(name) {
        fail Invalid { message: "there's already a slab named {name}" }
      }

      @slabs[name] = SlabDetails { name, width: number(width, 1) }
    }
    ["planner", name] => if not @nodes.add(name) {
      fail Invalid { message: "there's already a node named {name}" }
    }
    ["limits", ..] => fail expected("`limits widen N narrow N`")
    ["slab", ..] => fail expected("`slab NAME WIDTH`")
    else => fail expected("`planner NAME`")
  }
}

fn Parser.set_limits(edit self, widen: Str, narrow: Str, is_enforced: Bool) {
  if @limits is not none { fail Invalid { message: "the limits are already set" } }
  @limits = Limits { widen: number(widen, 0), narrow: number(narrow, 0), is_enforced }
}

fn Parser.action(self, words: [Str]) -> Action {
  if words[0].strip_suffix(":") is some(name) { return @action_of(@node(name), words[1..]) }
  match words {
    ["wait"] => :wait(1)
    ["wait", ticks] => :wait(number(ticks, 1))
    ["offline", name] => :offline(@node(name))
    ["online", name] => :online(@node(name))
    ["crash", name] => :crash(@node(name))
    ["restart", name] => :restart(@node(name))
    ["show", name] => :show(@node(name))
    else => fail expected(
      "`NODE: ...`, `wait [TICKS]`, or offline, online, crash, restart or show and a node"
    )
  }
}

fn Parser.action_of(self, id: NodeId, words: [Str]) -> Action {
  match words {
    ["start", ..] if id != facts.mill => fail Invalid { message: "only the mill can start a slab" }
    ["start"] => :start(1)
    ["start", count] => :start(number(count, 1))
    ["force", "put" | "batch", ..] => :submit(id, @request(words[1..]), true)
    ["force", ..] => fail Invalid { message: "only `put` and `batch` can be forced" }
    else => :submit(id, @request(words), false)
  }
}

fn Parser.request(self, words: [Str]) -> Request {
  match words {
    ["cancel", name] => :cancel(@slab(name))
    ["put", first, "before", second] => {
      pair = @different_slabs([first, second])
      :before(pair[0], pair[1])
    }
    ["batch", _, _, ..] => :together(@different_slabs(words[1..]))
    ["withdraw", word] => :withdraw(number(word, 1))
    else => fail expected(
      "`put A before B`, `batch A B ...`, `cancel A`, `withdraw N` or `start [COUNT]`"
    )
  }
}

fn Parser.different_slabs(self, names: [Str]) -> List<Slab> {
  var slabs = Set<Slab>()
  for name in names {
    if not slabs.add(@slab(name)) { fail Invalid { message: "{name} is named twice" } }
  }

  slabs.into_list()
}

fn Parser.slab(self, name: Str) -> Slab {
  @slabs.position(name) else fail Invalid { message: "there's no slab named {name}" }
}

fn Parser.node(self, name: Str) -> NodeId {
  @nodes.position(name) else fail Invalid { message: "there's no node named {name}" }
}

fn number(word: Str, least: Size) -> Size {
  if not word.bytes.all(byte => byte.is_digit()) or word.to_int() is some(n) and n < least {
    fail expected("a whole number of {least} or more, and not {word}")
  }

  too_large = Invalid { message: "{word} is too large" }
  Size.of(word.to_int() else fail too_large) else fail too_large
}

fn expected(form: Str) -> Invalid { Invalid { message: "expected {form}" } }
