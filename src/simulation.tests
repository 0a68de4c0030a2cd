import ./model { plain_run }
import ./liars { Tactic }
import ./network { Conditions, Traffic, Wait }
import ./node { Rules }
import ./setup {
  RestartTime, Scale, calm_setup, restarting_setup, rough_setup, scaled_up, tied_setup,
}

test "nodes that already agree decide after one streak of round trips" {
  outcome = run(calm_setup(), 1)
  decision = Decision { proposal: 0, time: 100ms }
  expect outcome.fates == List.filled(10, Fate { started_with: 0, polls_started: 5, decision })
  expect outcome.traffic == Traffic { sent: 10 * 5 * 4 * 2 }
}

test "with every message lost, each poll times out and the run stalls" {
  var setup = calm_setup()
  setup.conditions.loss = 100.0
  expect run(setup, 1).fates
    == List.filled(10, Fate { started_with: 0, polls_started: 21, decision: none })
}

test "answers that miss their poll's timeout never decide anything" {
  outcome = run(Setup { ..calm_setup(), poll_timeout: each(15ms, 20ms) }, 1)
  expect outcome.decisions().is_empty() and outcome.answers.counted == 0
  expect outcome.answers.stale > 0
}

// Everyone polls everyone, so 2 liars are in each sample of 9, and 7 honest peers outvote them.
test "liars who stuff the ballot get no extra votes" (seed: u32) {
  setup = Setup {
    ..calm_setup(),
    liar_count: 2,
    tactic: :stuff,
    rules: Rules { sample_size: 9, quorum: 5, streak_to_decide: 3 },
    conditions: Conditions { loss: 0.0, duplication: 50.0, min_delay: 1ms, max_delay: 30ms },
  }

  outcome = run(setup, seed)
  expect outcome.fates.all(fate => fate.decision?.proposal == 0 and fate.polls_started == 3)
  expect outcome.answers.repeated > 0 and outcome.answers.stale > 0
}

// Each of two honest nodes hears its own preference from 8 liars.
test "flatterers can split the honest nodes" {
  outcome = run(Setup { ..calm_setup(), liar_count: 8, tactic: :flatter, shares: [1, 1] }, 1)
  expect outcome.fates.map(fate => fate.decision?.proposal) == [0, 1]
  expect outcome.has_disagreement()
}

// Half of the queries should be answered, and half of those answers should arrive. The bounds are
// over four standard deviations from that.
test "queries and answers are each lost at the given rate, whoever answers" {
  var setup = Setup {
    ..calm_setup(),
    node_count: 2,
    liar_count: each(0, 1),
    tactic: :flatter,
    rules: Rules { sample_size: 1, quorum: 1, streak_to_decide: 1000 },
    time_limit: 10m,
  }

  setup.conditions.loss = 50.0

  outcome = run(setup, 1)
  queries = outcome.fates.sum(fate => fate.polls_started)
  answers = outcome.traffic.sent - queries
  expect queries > 7000
  expect 47 <= 100 * answers / queries < 53
  expect 46 <= 100 * outcome.answers.counted / answers < 54
}

// Node 0 starts alone with A, and its 4 honest peers win its first poll for B.
test "flatterers back what the asker prefers now, and not what it started with" {
  setup = Setup {
    ..calm_setup(),
    node_count: 8,
    liar_count: 3,
    tactic: :flatter,
    shares: [1, 4],
    rules: Rules { sample_size: 7, quorum: 4, streak_to_decide: 2 },
  }

  var simulation = Simulation.new(setup, 1)
  while simulation.honest[0].node.polls_started < 2 { expect simulation.step() is not :run_over }
  expect simulation.honest[0].node.preference() == 1

  var backed = List<Proposal>()
  while simulation.network.next_event(1s) is some(event) {
    if event is :query(query) and query.asker == 0 { simulation.answer_query(query) }
    if event is :answer(0, answer) and answer.poll_number == 2 { backed.push(answer.proposal) }
  }

  expect backed == List.filled(7, 1)
}

// The one honest node polls all 4 liars. No answer arrives before the time limit.
test "each stuffer sends a quorum of copies, and one for the poll before" {
  quorum = each(3, 4)
  setup = Setup {
    ..calm_setup(),
    node_count: 5,
    liar_count: 4,
    tactic: :stuff,
    rules: Rules { sample_size: 4, quorum, streak_to_decide: 1 },
    time_limit: 15ms,
  }

  expect run(setup, 1).traffic.sent == 4 + 4 * (quorum + 1)
}

test "the outcome has each decision as it was made, and the same again for the same seed" (
  seed: u32,
  tactic: Tactic,
) {
  setup = rough_setup(seed, tactic)
  var simulation = Simulation.new(setup, seed)
  var seen = List.filled<Decision?>(setup.honest_count(), none)
  while simulation.step() is not :run_over {
    for id, participant in simulation.honest {
      if seen[id] is none and participant.node.belief.decision is some(proposal) {
        seen[id] = Decision { proposal, time: simulation.network.now }
      }
    }

    for proposal, count in simulation.support {
      expect count == simulation.honest.count(each => each.node.preference() == proposal)
    }
  }

  outcome = run(setup, seed)
  expect outcome.fates.map(fate => fate.decision) == seen
  expect outcome == run(setup, seed)

  // A stall is only reported once the time is really up.
  if outcome.has_stalled() { expect simulation.network.now > 900ms }
}

test "the steps of a run hand over each poll that ends, once and in order" (
  seed: u32,
  tactic: Tactic,
) {
  setup = rough_setup(seed, tactic)
  var simulation = Simulation.new(setup, seed), ended = List.filled(setup.honest_count(), 0)
  loop {
    match simulation.step() {
      :poll_ended(asker, poll) => {
        ended[asker] += 1
        expect poll.number == ended[asker]
      }
      :no_poll_ended => {}
      :run_over => break
    }
  }

  expect ended
    == run(setup, seed).fates.map(fate => fate.polls_started - Int(fate.decision is none))
}

test "a run has the same outcome as the plain model" (seed: u32) {
  setup = rough_setup(seed, each(Tactic.all))
  expect run(setup, seed) == plain_run(setup, seed)
}

test "a run breaks ties as the plain model does" (seed: u32) {
  setup = tied_setup(seed, each(Tactic.all))
  expect run(setup, seed) == plain_run(setup, seed)
}

test "a large run and a long run have the same outcomes as the plain model" {
  base = Setup {
    ..calm_setup(),
    tactic: each(Tactic.all),
    shares: [2, 3, 1],
    conditions: Conditions { loss: 2.0, duplication: 5.0, min_delay: 10ms, max_delay: 100ms },
    poll_timeout: 250ms,
  }

  setup = scaled_up(base, each(Scale.all))
  expect run(setup, 3) == plain_run(setup, 3)
}

// Without a restart, each node decides at 100ms, after 5 polls.
fn restarted_fate(restart_time: RestartTime, time_limit: Wait) -> (Int, Duration?) {
  fate = run(Setup { ..calm_setup(), restart_time, time_limit }, 1).fates[0]
  (fate.polls_started, fate.decision?.time)
}

test restarted_fate {
  1us, 2s      => (6, 100001us)
  50ms, 2s     => (8, 150ms)
  100ms, 2s    => (10, 200ms)  // It comes before the answers that would have decided.
  100001us, 2s => (5, 100ms)
  50ms, 50ms   => (4, none)  // One at the time limit happens.
  51ms, 50ms   => (3, none)
}

test "a run with a restart has the same outcome as the plain model" (seed: u32) {
  setup = restarting_setup(seed, each(Tactic.all), each(false, true))
  expect run(setup, seed) == plain_run(setup, seed)
}

test "until the restart, each step is the one that it would have been" (seed: u32, tactic: Tactic) {
  setup = restarting_setup(seed, tactic, each(false, true))
  time = setup.restart_time else panic("the setup has a restart")
  var restarted = Simulation.new(setup, seed)
  var unbroken = Simulation.new(Setup { ..setup, restart_time: none }, seed)
  while unbroken.step() is not :run_over and unbroken.network.now < time {
    expect restarted.step() is not :run_over
    expect restarted.network.now == unbroken.network.now and restarted.support == unbroken.support
    expect restarted.outcome(seed) == unbroken.outcome(seed)
  }
}

test "a decision from before the restart stands" (seed: u32, tactic: Tactic) {
  setup = restarting_setup(seed, tactic, each(false, true))
  time = setup.restart_time else panic("the setup has a restart")
  restarted = run(setup, seed)
  for id, fate in run(Setup { ..setup, restart_time: none }, seed).fates {
    if fate.decision is some(decision) and decision.time < time {
      expect restarted.fates[id] == fate
    }
  }
}
