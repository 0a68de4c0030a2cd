// A run over time: where the honest nodes stood at each step, and how their polls had gone.
import ./poll { Ending, Proposal }

pub data PollCounts { won: Int = 0, split: Int = 0, short: Int = 0 }

pub spec fn PollCounts.total(self) -> Int { @won + @split + @short }

fn PollCounts.add(edit self, ending: Ending) {
  claim @won == old @won + Int(ending is :won(_))
  claim @split == old @split + Int(ending is :split)
  claim @short == old @short + Int(ending is :short)

  match ending {
    :won(_) => @won += 1
    :split => @split += 1
    :short => @short += 1
  }
}

// The lists have a number of nodes for each proposal. The polls ended since the row before.
pub data Row {
  time: Duration,
  preferring: List<Int>,
  decided: List<Int>,
  polls: PollCounts = PollCounts {},
}

// The last row is the one that's being filled.
pub type Timeline {
  pub readonly step: Duration,
  pub readonly end: Duration,
  pub readonly rows: List<Row>,
}
  claim @step > 0s and @rows.size > 0

  // The rows are at the multiples of the step, and only the last can be at the end.
  claim every at, row in @rows {
    row.time.micros() == min((at + 1) * @step.micros(), @end.micros())
      and (at == @rows.size - 1 or row.time < @end)
  }

pub fn Timeline.new(step: Duration, end: Duration, starting_support: [Int]) -> Timeline {
  require step > 0s
  claim result.step == step and result.end == end and result.poll_count() == 0

  first = Row {
    time: min(step, end),
    preferring: starting_support,
    decided: List.filled(starting_support.size, 0),
  }

  Timeline { step, end, rows: [first] }
}

pub spec fn Timeline.poll_count(self) -> Int { @rows.sum(row => row.polls.total()) }

// Adds rows in which nothing has happened, until there's one that includes `time`.
pub fn Timeline.extend_to(edit self, time: Duration) {
  require time <= @end
  claim @rows[@rows.size - 1].time >= time and @poll_count() == old @poll_count()

  while @rows[@rows.size - 1].time < time {
    last = @rows[@rows.size - 1]
    @rows.push(Row { ..last, time: min(last.time + @step, @end), polls: PollCounts {} })
  }
}

// Polls are added in the order that they end. `support` is the honest nodes' after this one, and
// `decision` is what it made its node decide.
pub fn Timeline.add_poll(
  edit self,
  time: Duration,
  ending: Ending,
  support: [Int],
  decision: Proposal?,
) {
  claim @poll_count() == old @poll_count() + 1

  @extend_to(time)
  edit row = @rows[@rows.size - 1]
  row.polls.add(ending)
  row.preferring = support
  if decision is some(proposal) { row.decided[proposal] += 1 }
}

pub fn Timeline.totals(self) -> PollCounts {
  claim result.total() == @poll_count()

  PollCounts {
    won: @rows.sum(row => row.polls.won),
    split: @rows.sum(row => row.polls.split),
    short: @rows.sum(row => row.polls.short),
  }
}

// The shortest of 1ms, 2ms, 5ms, 10ms and so on that gives 20 rows at most.
pub fn default_step(end: Duration) -> Duration {
  claim result >= 1ms and 20 * result.micros() >= end.micros()

  var decade = 1ms
  loop {
    for step in [decade, decade * 2, decade * 5] {
      if step * 20 >= end { return step }
    }

    decade = decade * 10
  }
}
