// The report on a study.
import shlex
import ./study { Disagreement, Summary }
import ./sweep { Choice }
import ./wording { id_ranges, proposal_name, right_aligned, time_quantiles }

pub data CaseSummary { choices: List<Choice>, can_be_misled: Bool, summary: Summary }

// Every case has choices for the same options.
pub fn describe(first_seed: Int, run_count: Int, cases: [CaseSummary]) -> Text {
  require cases.size > 0
  claim result.starts_with("{run_count.with_noun("run", "runs")}")

  // Every disagreement of every case is printed, however many there are.
  claim every case in cases {
    every found in case.summary.disagreements {
      result.contains(list_item(disagreement_line(case.choices, found)))
    }
  }

  // The lists end the report, and hold nothing else.
  claim result.ends_with(expected_findings(cases))

  each_case = if cases.size > 1 { " of each case" } else { "" }
  heading = "{run_count.with_noun("run", "runs")}{each_case}, from seed {first_seed}.\n"
  "{heading}\n{summary_table(cases)}\n{findings(cases)}"
}

// One case that can be misled is enough for the column and the list, even if no run was.
fn shows_misled(cases: [CaseSummary]) -> Bool { cases.any(case => case.can_be_misled) }

// The columns that follow the varied options, from left to right.
table Column | heading: Text {
  agreed     | "agreed"
  stalled    | "stalled"
  disagreed  | "disagreed"
  misled     | "misled"
  undecided  | "undecided"
  mistaken   | "mistaken"
  median     | "median"
  ninetieth  | "90%"
  last       | "last"
}

fn summary_table(cases: [CaseSummary]) -> Text {
  columns = Column.all.filter(column => column is not :misled or shows_misled(cases))
  header = cases[0].choices.map(choice => choice.name) + columns.map(column => column.heading)
  body = cases.map(case => case.choices.map(choice => choice.value) + cells(case.summary, columns))
  right_aligned(header, body)
}

fn cells(summary: Summary, columns: [Column]) -> List<Text> {
  times = time_quantiles(summary.decision_times, [0.5, 0.9, 1.0]) else ["-", "-", "-"]
  columns.map(column => match column {
    :agreed => "{summary.agreed_count}"
    :stalled => "{summary.stalled_seeds.size}"
    :disagreed => "{summary.disagreements.size}"
    :misled => "{summary.misled_seeds.size}"
    :undecided => percentage(summary.undecided_count, summary.honest_count)
    :mistaken => percentage(summary.mistaken_count, summary.honest_count)
    :median => times[0]
    :ninetieth => times[1]
    :last => times[2]
  })
}

// Rounding never makes a few nodes look like none, or nearly all look like all.
fn percentage(part: Int, whole: Int) -> Text {
  digits = (100.0 * F64(part) / F64(whole)).to_fixed(2)
  if digits == "0.00" and part > 0 { return "<0.01%" }
  if digits == "100.00" and part < whole { return ">99.99%" }
  "{digits}%"
}

// The spec of `findings`.
spec fn expected_findings(cases: [CaseSummary]) -> [u8] {
  disagreements = cases.flat_map(case => {
    case.summary.disagreements.map(found => disagreement_line(case.choices, found))
  })

  stalls = cases.filter_map(case => seeds_line(case.choices, case.summary.stalled_seeds))
  misled = cases.filter_map(case => seeds_line(case.choices, case.summary.misled_seeds))
  first_two = listing("Disagreements", disagreements) + "\n" + listing("Stalls", stalls)
  if any case in cases { case.can_be_misled } {
    first_two + "\n" + listing("Misled", misled)
  } else {
    first_two
  }
}

// The lists of the runs that went wrong, with a blank line between each and the next.
fn findings(cases: [CaseSummary]) -> Text {
  claim result == expected_findings(cases)
  claim every case in cases {
    every found in case.summary.disagreements {
      result.contains(list_item(disagreement_line(case.choices, found)))
    }
  }

  // The first list can have millions of lines, so the others are added to it in place.
  var text = section("Disagreements", cases.flat_map(disagreement_lines))
  text.add("\n" + section("Stalls", seeds_lines(cases, summary => summary.stalled_seeds)))
  if shows_misled(cases) {
    text.add("\n" + section("Misled", seeds_lines(cases, summary => summary.misled_seeds)))
  }

  text
}

// Each finding begins with the options that the run command needs, to repeat it in detail.
fn options_for(choices: [Choice]) -> Text {
  claim every choice in choices {
    result.contains("--{choice.name} {shlex.quote(choice.value)} ")
  }

  choices.map(choice => "--{choice.name} {shlex.quote(choice.value)} ").join("")
}

fn disagreement_lines(case: CaseSummary) -> List<Text> {
  case.summary.disagreements.map(found => disagreement_line(case.choices, found))
}

pub fn disagreement_line(choices: [Choice], found: Disagreement) -> Text {
  claim result.starts_with("{options_for(choices)}--seed {found.seed}:")
  claim every (proposal, size) in found.camp_sizes {
    result.contains(" {size} decided {proposal_name(proposal)}")
  }

  camps = found.camp_sizes.map(((proposal, size)) => "{size} decided {proposal_name(proposal)}")
  camps_line(options_for(choices), found.seed, camps)
}

fn camps_line(options: Str, seed: Int, camps: [Text]) -> Text {
  claim result.starts_with("{options}--seed {seed}:")

  // With the space, a claim on "2 decided A" can't be met by "12 decided A".
  claim every camp in camps { result.contains(" " + camp) }

  listed = camps.join(", ")
  prove every camp in camps { (" " + listed).contains(" " + camp) }
  "{options}--seed {seed}: {listed}"
}

// A line for each case in which `seeds_of` finds any seeds.
fn seeds_lines(cases: [CaseSummary], seeds_of: fn(Summary) -> [Int]) -> List<Text> {
  cases.filter_map(case => seeds_line(case.choices, seeds_of(case.summary)))
}

fn seeds_line(choices: [Choice], seeds: [Int]) -> Text? {
  claim (result is none) == seeds.is_empty()
  claim if result is some(line) {
    line.starts_with(options_for(choices)) and line.ends_with("--seed {id_ranges(seeds)}")
  }

  if seeds.is_empty() { none } else { "{options_for(choices)}--seed {id_ranges(seeds)}" }
}

pub spec fn list_item(line: [u8]) -> [u8] { "  " + line + "\n" }

spec fn listing(title: [u8], lines: [Text]) -> [u8] {
  if lines.size == 0 {
    title + ": none\n"
  } else {
    title + ":\n" + lines.flat_map(line => list_item(line))
  }
}

fn section(title: Str, lines: [Text]) -> Text {
  claim result == listing(title, lines)
  claim every line in lines { result.contains(list_item(line)) }

  if lines.is_empty() { return "{title}: none\n" }
  "{title}:\n" + lines.map(line => "  {line}\n").join("")
}
