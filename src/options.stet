// The command-line options that describe a run.
import cli
import ./count { Count }
import ./liars { Tactic }
import ./limits
import ./limits_spec
import ./network { Conditions, Percent, Wait }
import ./node { Rules }
import ./node_list { NodeList }
import ./poll { NodeId }
import ./setup { NodeCount, RestartTime, Setup, Shares }

pub data Options {
  nodes: NodeCount = 300,     // how many nodes there are, including liars
  liars: Size = 0,            // how many of them lie
  tactic: Tactic = :flatter,  // how they lie
  // each proposal's share of the honest nodes at the start
  start: Ratio = Ratio { shares: [1, 1] },
  sample: Count = 20,  // how many peers each poll asks
  quorum: Count?,  // how many matching answers win a poll (default: two thirds of the sample)
  streak: Count = 10,  // how many wins in a row decide
  timeout: Wait = 250ms,  // how long a poll waits for answers
  loss: Percent = 0.0,  // the chance that a message is lost
  duplication: Percent = 0.0,  // the chance that a message arrives twice
  min_delay: Wait = 10ms,  // the shortest time that a message takes
  max_delay: Wait = 100ms,  // the longest time that a message takes
  time_limit: Wait = 30s,  // when a node that's still undecided counts as stalled
  restart: RestartTime?,  // when undecided honest nodes lose their progress (default: never)
  seed: Size = 1,  // chooses every random event
}

pub Options is cli.Cli {
  tactic as "--tactic",
  start as "--start A:B",
  loss as "--loss PERCENT",
  duplication as "--duplication PERCENT"
}

// The upper limit depends on the nodes, so Plan.check_size tests it.
pub type RunCount = Int where it >= 1

// What a study adds to a run's options.
pub data Plan {
  runs: RunCount = 100,  // how many seeds to try, counting up from --seed
  // compare an option's values, as in liars=0,30,60. Repeat it to try every combination
  vary: List<(Text, Text)> = [],
}

pub Plan is cli.Cli { vary as "--vary OPTION=VALUES" }

pub type Step = Duration where it >= limits.min_step, "has to be at least 1ms"

// What an explanation adds to a run's options.
pub data Focus {
  step: Step?,  // the time between the table's rows (default: a round one that gives 20 at most)
  // the nodes to follow, such as 0-2,7 (default: the lowest id with each decision, or with none)
  follow: NodeList?,
}

pub Focus is cli.Cli { step as "--every TIME", follow as "--follow NODES" }

// Shares as they're typed, such as 60:40 or 1:1:1.
pub data Ratio { shares: Shares }

pub Ratio is Shown {
  fn text(self) -> Text { @shares.map(share => "{share}").join(":") }
}

pub Ratio is FromText {
  misfit = "has to be two or more whole numbers that aren't all zero, such as 60:40"

  fn read(text: Str) -> Ratio? {
    var shares = List<u32>()
    for part in text.split(':') { shares.push(try u32.of(try part.to_u64())) }
    Ratio { shares: try Shares.of(shares) }
  }
}

// Options that make sense separately, but not together.
pub table Conflict    | message: LogLine {
  no_honest_node      | "--liars has to be less than --nodes"
  sample_too_large    | "--sample has to be less than --nodes, since a node doesn't poll itself"
  quorum_too_small    | "--quorum has to be more than half of --sample"
  quorum_too_large    | "--quorum can't be more than --sample"
  delays_out_of_order | "--min-delay can't be more than --max-delay"
  too_many_runs       | "a case's --nodes times --runs can be 30,000,000 at most, so split the study by --seed"
  too_many_messages   | "a run could have over 10,000,000 messages on their way at once, so lower --sample or --nodes, or raise --timeout"
  too_few_seeds       | "--seed is too large to leave a seed for each of --runs"
  cannot_vary         | "--vary has to name one of run's options, other than seed, as in --vary loss=0,5"
  varied_twice        | "--vary names the same option twice"
  restarted_twice     | "--restart can only be given once"
  step_too_short      | "--every can't be less than a ten-thousandth of --time-limit"
  follows_no_node     | "--follow names a node that doesn't exist. Ids go from 0 to one less than --nodes"
  follows_liar        | "--follow names a liar, and liars never poll. They have the highest ids"
  follows_too_many    | "--follow can name 1,000 different nodes at most"
}

// Parsing keeps only an option's last value, so this looks at the words that were parsed. A List in
// Options would keep them all, but --help would then say that the option can be repeated.
pub fn check_restarts(words: [Text]) {
  if words.count(word => word.cut('=').0 == "--restart") > 1 { fail Conflict.restarted_twice }
}

pub fn Plan.check_size(self, node_count: NodeCount) {
  claim fails == limits_spec.has_too_many_runs(node_count, @runs)

  if @runs > limits.max_nodes_times_runs / node_count { fail Conflict.too_many_runs }
}

// Each seed of a study has to be one that the run command accepts.
pub fn Plan.check_seeds(self, first_seed: Size) {
  if Size.of(first_seed + @runs - 1) is none { fail Conflict.too_few_seeds }
}

pub fn Focus.check_step(self, setup: Setup) {
  claim fails == (@step is some(step) and limits_spec.has_too_many_steps(step, setup.time_limit))

  if @step is some(step) and step.micros() < setup.time_limit.micros().ceil_div(limits.max_steps) {
    fail Conflict.step_too_short
  }
}

// The nodes that --follow names, or none if it wasn't given.
pub fn Focus.followed(self, setup: Setup) -> Set<NodeId>? {
  claim if succeeds { (result is none) == (@follow is none) }
  claim if succeeds and result is some(ids) and @follow is some(list) {
    not limits_spec.is_too_many_to_follow(ids.size)
      and every id: NodeId { ids.has(id) == list.names(id) }
      and every id in ids { id < setup.honest_count() }
  }

  list = try @follow
  if list.ranges.any(range => range.last >= setup.node_count) { fail Conflict.follows_no_node }
  if list.ranges.any(range => range.last >= setup.honest_count()) { fail Conflict.follows_liar }
  ids = list.ids(limits.max_followed) else fail Conflict.follows_too_many
  ids
}

pub fn Options.setup(self) -> Setup {
  // Options that fit together are never refused.
  claim succeeds
    == (@liars < @nodes
      and @sample < @nodes
      and @min_delay <= @max_delay
      and (@quorum is none or @quorum is some(votes) and @sample < 2 * votes and votes <= @sample))

  // The default quorum is the least that's two thirds of the sample.
  claim if succeeds {
    if @quorum is some(votes) {
      result.rules.quorum == votes
    } else {
      3 * (result.rules.quorum - 1) < 2 * @sample <= 3 * result.rules.quorum
    }
  }

  quorum = @quorum else (2 * @sample).ceil_div(3)
  if @liars >= @nodes { fail Conflict.no_honest_node }
  if @sample >= @nodes { fail Conflict.sample_too_large }
  if quorum <= @sample / 2 { fail Conflict.quorum_too_small }
  if quorum > @sample { fail Conflict.quorum_too_large }
  if @min_delay > @max_delay { fail Conflict.delays_out_of_order }

  Setup {
    node_count: @nodes,
    liar_count: @liars,
    tactic: @tactic,
    shares: @start.shares,
    rules: Rules { sample_size: @sample, quorum, streak_to_decide: @streak },
    conditions: Conditions {
      loss: @loss,
      duplication: @duplication,
      min_delay: @min_delay,
      max_delay: @max_delay,
    },
    poll_timeout: @timeout,
    time_limit: @time_limit,
    restart_time: @restart,
  }
}
