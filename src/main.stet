import cli
import io
import system
import ./cluster { Faults, Percent, Ticks }
import ./scenario
import ./simulation

// Plays a scenario of planners' edits and a mill's progress over a simulated network. Prints the
// merged queue, its width violations and what became of each edit.
data Options {
  file: cli.File?,          // the scenario, if it isn't on standard input
  loss: Percent = 0,        // the percentage of messages that are lost
  duplicates: Percent = 0,  // the percentage of messages that arrive twice
  delay: Ticks = 0,         // the most ticks that a message may be delayed
  crashes: Percent = 0,     // the percent chance that a node crashes in a tick
  seed: u64 = 1,            // decides which faults happen
}

Options is cli.Cli { file as "FILE" }

fn read_text(file: cli.File?) -> Text? { io.reader_or_stdin(file?.path()).read_all().into_text() }

fn complain(exit_code: u8, message: Str) -> u8 {
  io.report(exit_code, "replan: {system.unquoted_line(message)}")
}

fn main() -> u8 {
  options = cli.read<Options>("replan") catch e { return cli.report(e) }
  input = read_text(options.file) catch e { return complain(2, "{e}") }
  text = input else return complain(2, "the scenario isn't UTF-8")
  script = scenario.parse(text) catch e { return complain(2, e.message) }

  faults = Faults {
    loss: options.loss,
    duplicates: options.duplicates,
    max_delay: options.delay,
    crashes: options.crashes,
  }

  output = simulation.run(script, faults, options.seed)
  io.with_stdout(add => add(output)) catch e { return complain(3, "output was lost: {e}") }

  0
}
