// The command: runs one simulation, and prints its log.
import cli
import ./run_log { Summary }
import ./setup { Setup }
import ./simulation { Simulation }

// Exits with 0 if every planned frame has a complete picture, and with 1 if not.
fn main() -> u8 {
  options = cli.read<Setup>("frames") catch e { return cli.report(e) }
  var run = Simulation(options), summary = Summary()
  while not run.is_over() {
    for event in run.step() {
      summary.record(run.now, event)
      if not options.quiet { Console.print(run_log.line(run.now, event)) }
    }
  }

  ending = run.ending()
  for line in summary.lines(ending) { Console.print(line) }
  if summary.lacking(ending).is_empty() { 0 } else { 1 }
}
