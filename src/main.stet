// The snowball command: reads the options, runs the simulation and prints its report.
import cli
import io
import ./account
import ./count { Count }
import ./explain_report
import ./limits_spec
import ./options { Conflict, Focus, Options, Plan, check_restarts }
import ./poll { NodeId }
import ./run_report
import ./setup { Setup }
import ./simulation { Simulation }
import ./study { Disagreement }
import ./study_report { CaseSummary, disagreement_line, list_item }
import ./sweep { Case }
import ./workload

// Simulates nodes that settle on a proposal by polling small random samples of their peers.
type Command =
  | run(Options)             // report on one seeded run in detail
  | study(Options, Plan)     // count the stalls and disagreements in many seeded runs
  | explain(Options, Focus)  // report on one seeded run, and then go through it poll by poll

Command is cli.Cli

// What a command asks for, once its options have been checked.
type Job =
  | run(Setup, seed: Size)
  | study(cases: List<Case>, first_seed: Size, run_count: Count)
  | explain(Setup, seed: Size, step: Duration?, followed: Set<NodeId>?)

fn Job.setups(self) -> List<Setup> {
  match self {
    :run(setup, _) | :explain(setup, _, _, _) => [setup]
    :study(cases, _, _) => cases.map(case => case.setup)
  }
}

// A case's runs are all kept in memory, so none is started that's over the limit.
claim before study.run(setup, _, run_count) {
  not limits_spec.has_too_many_runs(setup.node_count, run_count)
}

// No run starts that's over the limit on messages, or that could stall for long without a warning.
spec fn may_start(setup: Setup) -> Bool {
  not limits_spec.has_too_many_messages(setup)
    and (not limits_spec.can_stall_long(setup) or io.print_error called)
}

claim before report_run(setup, _) { may_start(setup) }
claim before study.run(setup, _, _) { may_start(setup) }
claim before account.of_run(setup, _, _, _) { may_start(setup) }
claim never uses Simulation.new except [report_run, study.run, account.of_run]

// `words` is the command line that `command` was read from.
fn job_for(command: Command, words: [Text]) -> Job uses nothing {
  claim if succeeds {
    match command {
      :run(options) => identical(result, Job.run(options.setup(), options.seed))
      :study(options, plan) => result is :study(cases, first_seed, run_count)
        and identical(cases, sweep.cases(options, plan.vary))
        and first_seed == options.seed
        and run_count == plan.runs
      :explain(options, _) => result is :explain(setup, seed, _, _)
        and identical(setup, options.setup())
        and seed == options.seed
    }
  }

  job: Job = match command {
    :run(options) => :run(options.setup(), options.seed)
    :study(options, plan) => {
      cases = sweep.cases(options, plan.vary)
      for case in cases { plan.check_size(case.setup.node_count) }
      plan.check_seeds(options.seed)
      :study(cases, options.seed, plan.runs)
    }
    :explain(options, focus) => {
      setup = options.setup()
      focus.check_step(setup)
      :explain(setup, options.seed, focus.step, focus.followed(setup))
    }
  }

  check_restarts(words)
  if job.setups().any(workload.has_too_many_messages) { fail Conflict.too_many_messages }
  job
}

fn report(job: Job) -> Text uses nothing {
  // This repeats the body on purpose. The other claims stop at the three reports, and main's only
  // say that this text is printed. So without it, an edit here could cut a report short or run the
  // wrong seed, and all of those would still hold.
  claim result == match job {
    :run(setup, seed) => report_run(setup, seed)
    :study(cases, first_seed, run_count) => report_study(cases, first_seed, run_count)
    :explain(setup, seed, step, followed) => report_explain(setup, seed, step, followed)
  }

  match job {
    :run(setup, seed) => report_run(setup, seed)
    :study(cases, first_seed, run_count) => report_study(cases, first_seed, run_count)
    :explain(setup, seed, step, followed) => report_explain(setup, seed, step, followed)
  }
}

fn report_run(setup: Setup, seed: Size) -> Text {
  claim result.contains(run_report.verdict(simulation.run(setup, seed)))

  run_report.describe(setup, simulation.run(setup, seed))
}

fn report_explain(setup: Setup, seed: Size, step: Duration?, followed: Set<NodeId>?) -> Text {
  // Explaining a run never changes it.
  claim result.starts_with(report_run(setup, seed))

  explain_report.describe(setup, account.of_run(setup, seed, step, followed))
}

fn report_study(cases: [Case], first_seed: Size, run_count: Count) -> Text {
  // Whichever case and seed it happens in, a disagreement is in the report.
  claim every case in cases {
    every index in 0..run_count {
      outcome = simulation.run(case.setup, first_seed + index)
      if outcome.has_disagreement() {
        any found: Disagreement {
          found.is_true_of(outcome)
            and result.contains(list_item(disagreement_line(case.choices, found)))
        }
      }
    }
  }

  // Each case has one summary, from its own setup and the same seeds as the rest. This repeats the
  // body on purpose. The claim above only covers disagreements, so without this one, an edit could
  // drop a case that has none, or add runs that weren't asked for.
  claim result == study_report.describe(first_seed, run_count, cases.map(case => {
    CaseSummary {
      choices: case.choices,
      can_be_misled: case.setup.can_be_misled(),
      summary: study.run(case.setup, first_seed, run_count),
    }
  }))

  summaries = cases.map(case => {
    CaseSummary {
      choices: case.choices,
      can_be_misled: case.setup.can_be_misled(),
      summary: study.run(case.setup, first_seed, run_count),
    }
  })

  study_report.describe(first_seed, run_count, summaries)
}

fn main() -> u8 {
  // The command that was read is carried out, and its report is printed whole.
  claim cli.read<Command> called
  claim after cli.read<Command>(_, _, _, _, _) returned command { job_for(command) called }
  claim after job_for(_, _) returned job { report(job) called }
  claim every report(_) returned text {
    result == 0 and io.printed() == text.trim_end().bytes + "\n"
  }

  // Options are refused before any run starts, even if only a study's last case is at fault.
  claim if result != 0 { report never called }
  claim never uses Simulation.new except [report]

  // There's one warning at most, and never with a refusal.
  claim io.print_error.calls.size <= 1
  claim if result != 0 { io.print_error never called }

  command = cli.read<Command>("snowball") catch e { return cli.report(e) }
  job = job_for(command, Env.args().map(arg => "{arg}")) catch e {
    return match e {
      Conflict(conflict) => cli.report(cli.invalid("snowball", conflict.message))
      cli.Error(bad_value) => cli.report(bad_value)
    }
  }

  if job.setups().any(workload.can_stall_long) {
    io.print_error(
      "warning: if a run stalls, it could take minutes or more. Lower --time-limit to shorten it."
    )
  }

  Console.print(report(job).trim_end())
  0
}
