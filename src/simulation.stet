// Plays a scenario on a simulated cluster, and describes what happened.
import ./cluster { Cluster, Faults }
import ./facts { NodeId }
import ./machine { NodeIsDown }
import ./node { NothingToWithdraw }
import ./report
import ./scenario { Scenario, Step }

pub fn run(script: Scenario, faults: Faults, seed: u64) -> Text {
  var nodes = Cluster(Frozen.of(script.site), script.node_names.size, faults, seed), output = ""
  for step in script.steps { output.add(play(edit nodes, script, step)) }

  nodes.heal()
  agreed = view(nodes, script, facts.mill) else panic("healing restarts every node")

  // A report depends only on what its node knows, so one merge does for them all.
  for id in 0..script.node_names.size {
    if nodes.running(id)?.known != nodes.running(facts.mill)?.known {
      panic("the nodes disagree after hearing everything")
    }
  }

  counts = nodes.counts
  output.add("== In the end, on every node ({script.node_names.join(", ")}) ==\n{agreed}")
  output.add("Simulation: ticks {nodes.now}, messages {counts.sent}, lost {counts.lost}, ")
  output.add("duplicated {counts.duplicated}, crashes {counts.crashes}\n")
  output
}

// Returns what the step prints, which is usually nothing.
fn play(edit nodes: Cluster, script: Scenario, step: Step) -> Text {
  match step.action {
    :submit(id, request, is_forced) => nodes.submit(id, request, is_forced) catch e {
      name = script.node_names[id]
      return notice(step, match e {
        NodeIsDown(_) => "{name} is down, so the edit wasn't accepted"
        NothingToWithdraw(missing) => "{name} has no edit #{missing.number} to withdraw"
      })
    }
    :start(count) => for done in 0..count {
      has_started = nodes.start_next() catch _ {
        return notice(step, "mill is down, so no slab was started")
      }

      if not has_started {
        return notice(step, "the queue ran out after {done} of {count} starts")
      }
    }
    :wait(ticks) => for _ in 0..ticks { nodes.tick() }
    :offline(id) => nodes.set_online(id, false)
    :online(id) => nodes.set_online(id, true)
    :crash(id) => nodes.crash(id)
    :restart(id) => nodes.restart(id)
    :show(id) => {
      name = script.node_names[id]
      shown = view(nodes, script, id) else return notice(step, "{name} is down, and shows nothing")
      return "== Line {step.line_number}, on {name} ==\n{shown}\n"
    }
  }

  ""
}

fn notice(step: Step, message: Str) -> Text { "Line {step.line_number}: {message}\n\n" }

// Returns none if the node is down.
fn view(nodes: Cluster, script: Scenario, id: NodeId) -> Text? {
  running = try nodes.running(id)
  report.describe(script.site, script.node_names, running.current_plan())
}
