// The snowball command: reads the options, runs the simulation and prints its report.
import cli
import ./options { Options }
import ./run_report
import ./simulation

// Simulates nodes that settle on a proposal by polling small random samples of their peers.
type Command =
  | run(Options)  // report on one seeded run in detail

Command is cli.Cli

fn report(command: Command) -> Text {
  match command {
    :run(options) => {
      setup = options.setup()
      run_report.describe(setup, simulation.run(setup, options.seed))
    }
  }
}

fn main() -> u8 {
  command = cli.read<Command>("snowball") catch e { return cli.report(e) }
  text = report(command) catch conflict {
    return cli.report(cli.invalid("snowball", conflict.message))
  }

  Console.print(text.trim_end())
  0
}
