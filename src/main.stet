// The snowball command: reads the options, runs the simulation and prints its report.
import cli
import io
import ./account
import ./explain_report
import ./options { Conflict, Focus, Options, Plan }
import ./run_report
import ./simulation
import ./study { Disagreement }
import ./study_report { Row, disagreement_line, entry }
import ./sweep

// Simulates nodes that settle on a proposal by polling small random samples of their peers.
type Command =
  | run(Options)             // report on one seeded run in detail
  | study(Options, Plan)     // count the stalls and disagreements in many seeded runs
  | explain(Options, Focus)  // report on one seeded run, and then go through it poll by poll

Command is cli.Cli

// A case's runs are all kept in memory, so none is started that's over the limit.
claim before study.run(setup, _, run_count) { setup.node_count * run_count <= 30_000_000 }

fn report(command: Command) -> Text uses nothing {
  claim if succeeds {
    result == match command {
      :run(options) => report_run(options)
      :study(options, plan) => report_study(options, plan)
      :explain(options, focus) => report_explain(options, focus)
    }
  }

  match command {
    :run(options) => report_run(options)
    :study(options, plan) => report_study(options, plan)
    :explain(options, focus) => report_explain(options, focus)
  }
}

fn report_run(options: Options) -> Text {
  claim if succeeds {
    result.contains(run_report.verdict(simulation.run(options.setup(), options.seed)))
  }

  setup = options.setup()
  run_report.describe(setup, simulation.run(setup, options.seed))
}

fn report_explain(options: Options, focus: Focus) -> Text {
  // Explaining a run never changes it.
  claim if succeeds {
    if report_run(options) returns plain { result.starts_with(plain) }
  }

  // Options are refused before the run starts.
  claim if fails { account.of_run never called }

  setup = options.setup()
  focus.check_step(setup)
  followed = focus.followed(setup)
  explain_report.describe(setup, account.of_run(setup, options.seed, focus.step, followed))
}

fn report_study(options: Options, plan: Plan) -> Text {
  claim if succeeds { result.starts_with(plan.runs.with_noun("run", "runs")) }

  // A study that's refused is refused at once, even if only its last case is at fault.
  claim if fails { study.run never called }

  // Whichever case and seed it happens in, a disagreement is in the report.
  claim if succeeds {
    every case in sweep.cases(options, plan.vary) {
      every index in 0..plan.runs {
        outcome = simulation.run(case.setup, options.seed + index)
        if outcome.has_disagreement() {
          any found: Disagreement {
            found.is_true_of(outcome)
              and result.contains(entry(disagreement_line(case.choices, found)))
          }
        }
      }
    }
  }

  // Each case has one row, from its own setup and the same seeds as the rest.
  claim if succeeds {
    result
      == study_report.describe(
        options.seed,
        plan.runs,
        sweep.cases(options, plan.vary).map(case => {
          Row {
            choices: case.choices,
            can_be_misled: case.setup.can_be_misled(),
            summary: study.run(case.setup, options.seed, plan.runs),
          }
        }),
      )
  }

  cases = sweep.cases(options, plan.vary)
  for case in cases { plan.check_size(case.setup.node_count) }
  plan.check_seeds(options.seed)

  rows = cases.map(case => {
    Row {
      choices: case.choices,
      can_be_misled: case.setup.can_be_misled(),
      summary: study.run(case.setup, options.seed, plan.runs),
    }
  })

  study_report.describe(options.seed, plan.runs, rows)
}

fn main() -> u8 {
  // The command that was read is carried out, and its report is printed whole.
  claim cli.read<Command> called
  claim after cli.read<Command>(_, _, _, _, _) returned command { report(command) called }
  claim every report(_) returned text {
    result == 0 and io.printed() == text.trim_end().bytes + "\n"
  }

  command = cli.read<Command>("snowball") catch e { return cli.report(e) }
  text = report(command) catch e {
    return match e {
      Conflict(conflict) => cli.report(cli.invalid("snowball", conflict.message))
      cli.Error(bad_value) => cli.report(bad_value)
    }
  }

  Console.print(text.trim_end())
  0
}
