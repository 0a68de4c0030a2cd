// Compares whole explanations with a plain version of the rules under "Explain a run" in README.md.
// It works out each row afresh from the model's log of every poll, and leaves out the alignment.
import random
import ./liars { Tactic }
import ./model { LoggedPoll, logged_run }
import ./setup { Scale, restarting_setup, rough_setup, scaled_up, tied_setup }
import ./simulation

fn votes_in(poll: LoggedPoll, setup: Setup) -> List<Int> {
  List.filled_by(setup.shares.size, proposal => poll.votes.count(vote => vote.1 == proposal))
}

fn result_of(poll: LoggedPoll, setup: Setup) -> Text {
  if poll.ended is none { return "open" }

  votes = votes_in(poll, setup)
  quorum = setup.rules.quorum
  missing = setup.rules.sample_size - votes.sum()
  if votes.find_where(count => count >= quorum) is some(winner) {
    return "won {proposal_name(winner)}"
  }

  if poll.timed_out and votes.any(count => count + missing >= quorum) { "short" } else { "split" }
}

fn count_of(result_word: Str, polls: [LoggedPoll], setup: Setup) -> Int {
  polls.count(poll => result_of(poll, setup).starts_with(result_word))
}

fn spaced(counts: [Int]) -> Text { counts.map(count => "{count}").join(" ") }

fn row_times(step: Duration, end: Duration) -> List<Duration> {
  var times = List<Duration>()
  while step * (times.size + 1) < end { times.push(step * (times.size + 1)) }
  times + [end]
}

fn time_line(setup: Setup, fates: [Fate], log: [LoggedPoll], from: Duration, to: Duration) -> Text {
  so_far = log.filter(poll => poll.ended is some(time) and time <= to)
  preferences = List.filled_by(fates.size, id => {
    so_far.last_where(poll => poll.asker == id)?.preference else fates[id].started_with
  })

  preferring =
    List.filled_by(setup.shares.size, proposal => preferences.count(own => own == proposal))
  decided = List.filled_by(setup.shares.size, proposal => {
    so_far.count(poll => poll.has_decided and poll.preference == proposal)
  })

  recent = so_far.filter(poll => poll.ended is some(time) and time > from)
  polls = ["won", "split", "short"].map(word => count_of(word, recent, setup))
  "{time_text(to)} {spaced(preferring)} {spaced(decided)} {spaced(polls)}"
}

fn poll_line(setup: Setup, number: Int, poll: LoggedPoll) -> Text {
  ended: Text = poll.ended.map(time_text) else "-"
  missing = setup.rules.sample_size - poll.votes.size
  from_liars = poll.votes.count(vote => vote.0 >= setup.node_count - setup.liar_count)
  var streak = 0
  for winner in reverse poll.winners {
    if winner is none or winner != poll.winners[poll.winners.size - 1] { break }
    streak += 1
  }

  confidence =
    List.filled_by(setup.shares.size, proposal => poll.winners.count(won => won == proposal))
  "{number} {ended} {spaced(votes_in(poll, setup))} {missing} {from_liars} {result_of(poll, setup)} "
    + "{streak} {proposal_name(poll.preference)} {spaced(confidence).replace(" ", ":")}"
}

// Every setup here has three proposals.
fn plain_lines(setup: Setup, seed: Int, step: Duration?, nodes: Set<NodeId>?) -> List<Text> {
  (outcome, log) = logged_run(setup, seed)
  fates = outcome.fates
  last_poll = log.last() else panic("every node has a poll")
  end = last_poll.ended else setup.time_limit
  round_steps = [1ms, 2ms, 5ms, 10ms, 20ms, 50ms, 100ms, 200ms, 500ms, 1s, 2s, 5s]
  usual =
    round_steps.first_where(round => row_times(round, end).size <= 20) else panic("it's too long")

  var lines: List<Text> = [
    "Over time:",
    "time prefer A prefer B prefer C decided A decided B decided C won split short",
  ]
  var from = 0s
  for time in row_times(step else usual, end) {
    lines.push(time_line(setup, fates, log, from, time))
    from = time
  }

  totals = ["won", "split", "short", "open"].map(word => "{count_of(word, log, setup)} {word}")
  lines.push("Polls in all: {totals.join(", ")}")

  for id, fate in fates {
    is_first = fates[..id].all(earlier => earlier.decision?.proposal != fate.decision?.proposal)
    if not (nodes?.has(id) else is_first) { continue }

    fate_text: Text = match fate.decision {
      some(made) => "decided {proposal_name(made.proposal)} at {time_text(made.time)}"
      none => "is undecided"
    }

    lines.push("")
    lines.push("Node {id} started with {proposal_name(fate.started_with)}, and {fate_text}.")
    lines.push("poll ended A B C missing from liars result streak prefers confidence")
    for at, poll in log.filter(poll => poll.asker == id) {
      lines.push(poll_line(setup, at + 1, poll))
    }
  }

  lines
}

fn expect_plain(setup: Setup, seed: Int, step: Duration?, nodes: Set<NodeId>?) {
  printed = describe(setup, account.of_run(setup, seed, step, nodes))
  report = run_report.describe(setup, simulation.run(setup, seed))
  expect printed.starts_with("{report}\n")

  rest = printed.trim_prefix("{report}\n")
  expect rest.lines().map(line => line.words().list().join(" "))
    == plain_lines(setup, seed, step, nodes)
}

fn some_nodes(setup: Setup, seed: u32) -> Set<NodeId> {
  var rng = random.new(seed)
  Set.of(List.filled_by(rng.between(1, 12), _ => NodeId(rng.below(setup.honest_count()))))
}

test "an explanation with the default step and nodes matches the plain one" (seed: u32) {
  expect_plain(rough_setup(seed, each(Tactic.all)), seed, none, none)
}

test "an explanation matches the plain one, whatever is followed and whatever the step" (
  seed: u32,
  tactic: Tactic,
) {
  setup = rough_setup(seed, tactic)
  expect_plain(setup, seed, each(17ms, 100ms, 1m), some_nodes(setup, seed))
}

test "an explanation breaks ties as the plain one does" (seed: u32, tactic: Tactic) {
  setup = tied_setup(seed, tactic)
  expect_plain(setup, seed, each(1us, 5us, 7us), some_nodes(setup, seed))
}

test "an explanation of a restart matches the plain one" (seed: u32, tactic: Tactic) {
  setup = restarting_setup(seed, tactic, each(false, true))
  expect_plain(setup, seed, setup.time_limit / 10, some_nodes(setup, seed))
}

test "a large run and a long run are explained as the plain version explains them" {
  setup = scaled_up(rough_setup(1, each(Tactic.stuff, Tactic.balance)), each(Scale.all))
  expect_plain(setup, 3, none, some_nodes(setup, 3))
}
