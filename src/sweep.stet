// Turns a study's --vary options into the cases that it compares.
import cli
import ./options { Conflict, Options }
import ./setup { Setup }

// The options that can vary.
type Knob =
  | nodes
  | liars
  | tactic
  | start
  | sample
  | quorum
  | streak
  | timeout
  | loss
  | duplication
  | min_delay
  | max_delay
  | time_limit
  | restart

// An option and its value, as they were typed.
pub data Choice { name: Text, value: Text }

pub data Case { choices: List<Choice>, setup: Setup }

// Returns a case for each combination of values, with the first option changing slowest. Each of
// `variations` is a name and a list of values, such as ("loss", "0,5,10").
pub fn cases(base: Options, variations: [(Text, Text)]) -> List<Case> {
  if Set.of(variations.map(variation => variation.0)).size < variations.size {
    fail Conflict.varied_twice
  }

  var combinations: List<List<Choice>> = [[]]
  for (name, values) in variations {
    combinations = combinations.flat_map(earlier => {
      values.split(',').map(value => earlier + [Choice { name, value }])
    })
  }

  combinations.map(choices => {
    var options = base
    for choice in choices { apply(edit options, choice) }
    Case { choices, setup: options.setup() }
  })
}

// The value goes through the command line's parser, so it's checked just as the option's own is.
fn apply(edit options: Options, choice: Choice) {
  knob = Knob.from_name(choice.name.replace("-", "_")) else fail Conflict.cannot_vary
  parsed = cli.parse<Options>("snowball", ["--{choice.name}={choice.value}"])
  match knob {
    :nodes => options.nodes = parsed.nodes
    :liars => options.liars = parsed.liars
    :tactic => options.tactic = parsed.tactic
    :start => options.start = parsed.start
    :sample => options.sample = parsed.sample
    :quorum => options.quorum = parsed.quorum
    :streak => options.streak = parsed.streak
    :timeout => options.timeout = parsed.timeout
    :loss => options.loss = parsed.loss
    :duplication => options.duplication = parsed.duplication
    :min_delay => options.min_delay = parsed.min_delay
    :max_delay => options.max_delay = parsed.max_delay
    :time_limit => options.time_limit = parsed.time_limit
    :restart => options.restart = parsed.restart
  }
}
