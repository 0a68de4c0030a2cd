// The account of a run, poll by poll.
//
// The default step depends on how the run ends. So it's run once for its outcome, and then again
// to take notes, which needs far less memory than keeping every poll until the end.
import ./outcome { Outcome }
import ./simulation { Setup, Simulation }
import ./timeline { Timeline, default_step }

pub data Account {
  outcome: Outcome,
  timeline: Timeline,
  open_count: Int,  // The polls that hadn't ended when the run did.
}

pub fn of_run(setup: Setup, seed: Int, step: Duration?) -> Account uses nothing {
  end = end_of(simulation.run(setup, seed), setup.time_limit)
  replay(setup, seed, step else default_step(end), end)
}

fn end_of(outcome: Outcome, time_limit: Duration) -> Duration {
  if outcome.has_stalled() { return time_limit }
  outcome.decision_times().max() else panic("every run has an honest node")
}

fn replay(setup: Setup, seed: Int, step: Duration, end: Duration) -> Account {
  var run = Simulation.new(setup, seed)
  var timeline = Timeline.new(step, end, run.support)
  loop {
    match run.step() {
      :poll_ended(asker, poll) => {
        decision = run.honest[asker].node.belief.decision
        timeline.add_poll(run.network.now, poll.ending(setup.rules.quorum), run.support, decision)
      }
      :no_poll_ended => {}
      :run_over => break
    }
  }

  timeline.extend_to(end)
  open_count = run.honest.count(participant => participant.node.open_poll is not none)
  Account { outcome: run.outcome(seed), timeline, open_count }
}
