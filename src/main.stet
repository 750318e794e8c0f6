// The command: runs one simulation, and prints its log.
import cli
import ./run_log { Summary }
import ./setup { Setup }
import ./simulation { Simulation }

// Exits with 0 if every picture is complete, and with 1 if not.
fn main() -> u8 {
  options = cli.read<Setup>("frames") catch e { return cli.report(e) }
  var run = Simulation(options), summary = Summary()
  while not run.is_over() {
    for event in run.step() {
      summary.record(run.now, event)
      if not options.quiet { Console.print(run_log.line(run.now, event)) }
    }
  }

  for line in summary.lines(run.ending()) { Console.print(line) }
  if summary.complete_count() == options.frames { 0 } else { 1 }
}
