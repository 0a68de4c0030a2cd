// The snowball command: reads the options, runs the simulation and prints its report.
import cli
import ./options { Conflict, Options, Plan }
import ./run_report
import ./simulation
import ./study
import ./study_report { Row }
import ./sweep

// Simulates nodes that settle on a proposal by polling small random samples of their peers.
type Command =
  | run(Options)          // report on one seeded run in detail
  | study(Options, Plan)  // count the stalls and disagreements in many seeded runs

Command is cli.Cli

fn report(command: Command) -> Text {
  match command {
    :run(options) => report_run(options)
    :study(options, plan) => report_study(options, plan)
  }
}

fn report_run(options: Options) -> Text {
  setup = options.setup()
  run_report.describe(setup, simulation.run(setup, options.seed))
}

fn report_study(options: Options, plan: Plan) -> Text {
  plan.check_seeds(options.seed)
  rows = sweep.cases(options, plan.vary).map(case => {
    Row { choices: case.choices, summary: study.run(case.setup, options.seed, plan.runs) }
  })

  study_report.describe(options.seed, plan.runs, rows)
}

fn main() -> u8 {
  command = cli.read<Command>("snowball") catch e { return cli.report(e) }
  text = report(command) catch e {
    return match e {
      Conflict(conflict) => cli.report(cli.invalid("snowball", conflict.message))
      cli.Error(bad_value) => cli.report(bad_value)
    }
  }

  Console.print(text.trim_end())
  0
}
