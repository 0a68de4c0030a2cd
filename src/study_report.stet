// The report on a study.
import shlex
import ./study { Disagreement, Summary }
import ./sweep { Choice }
import ./wording { id_ranges, proposal_name, right_aligned, time_quantiles }

pub data Row { choices: List<Choice>, can_be_misled: Bool, summary: Summary }

// Every row has choices for the same options.
pub fn describe(first_seed: Int, run_count: Int, rows: [Row]) -> Text {
  require rows.size > 0
  claim result.starts_with("{run_count.with_noun("run", "runs")}")

  // Every disagreement of every case is printed, however many there are.
  claim every row in rows {
    every found in row.summary.disagreements {
      result.contains(entry(disagreement_line(row.choices, found)))
    }
  }

  // The lists end the report, and hold nothing else.
  claim result.ends_with(expected_findings(rows))

  each_case = if rows.size > 1 { " of each case" } else { "" }
  heading = "{run_count.with_noun("run", "runs")}{each_case}, from seed {first_seed}.\n"
  "{heading}\n{summary_table(rows)}\n{findings(rows)}"
}

// One case that can be misled is enough for the column and the list, even if no run was.
fn shows_misled(rows: [Row]) -> Bool { rows.any(row => row.can_be_misled) }

// The columns that follow the varied options, from left to right.
table Column | heading: Text {
  agreed     | "agreed"
  stalled    | "stalled"
  disagreed  | "disagreed"
  misled     | "misled"
  undecided  | "undecided"
  mistaken   | "mistaken"
  median     | "median"
  ninetieth  | "90%"
  last       | "last"
}

fn summary_table(rows: [Row]) -> Text {
  columns = Column.all.filter(column => column is not :misled or shows_misled(rows))
  header = rows[0].choices.map(choice => choice.name) + columns.map(column => column.heading)
  body = rows.map(row => row.choices.map(choice => choice.value) + cells(row.summary, columns))
  right_aligned(header, body)
}

fn cells(summary: Summary, columns: [Column]) -> List<Text> {
  times = time_quantiles(summary.decision_times, [0.5, 0.9, 1.0]) else ["-", "-", "-"]
  columns.map(column => match column {
    :agreed => "{summary.agreed_count}"
    :stalled => "{summary.stalled_seeds.size}"
    :disagreed => "{summary.disagreements.size}"
    :misled => "{summary.misled_seeds.size}"
    :undecided => percentage(summary.undecided_count, summary.honest_count)
    :mistaken => percentage(summary.mistaken_count, summary.honest_count)
    :median => times[0]
    :ninetieth => times[1]
    :last => times[2]
  })
}

// Rounding never makes a few nodes look like none, or nearly all look like all.
fn percentage(part: Int, whole: Int) -> Text {
  digits = (100.0 * F64(part) / F64(whole)).to_fixed(2)
  if digits == "0.00" and part > 0 { return "<0.01%" }
  if digits == "100.00" and part < whole { return ">99.99%" }
  "{digits}%"
}

// The spec of `findings`.
spec fn expected_findings(rows: [Row]) -> [u8] {
  disagreements = rows.flat_map(row => {
    row.summary.disagreements.map(found => disagreement_line(row.choices, found))
  })

  stalls = rows.filter_map(row => seeds_line(row.choices, row.summary.stalled_seeds))
  misled = rows.filter_map(row => seeds_line(row.choices, row.summary.misled_seeds))
  first_two = listing("Disagreements", disagreements) + "\n" + listing("Stalls", stalls)
  if any row in rows { row.can_be_misled } {
    first_two + "\n" + listing("Misled", misled)
  } else {
    first_two
  }
}

// The lists of the runs that went wrong, with a blank line between each and the next.
fn findings(rows: [Row]) -> Text {
  claim result == expected_findings(rows)
  claim every row in rows {
    every found in row.summary.disagreements {
      result.contains(entry(disagreement_line(row.choices, found)))
    }
  }

  var lists: List<Text> = [
    section("Disagreements", rows.flat_map(disagreement_lines)),
    section("Stalls", seeds_lines(rows, summary => summary.stalled_seeds)),
  ]
  if shows_misled(rows) {
    lists.push(section("Misled", seeds_lines(rows, summary => summary.misled_seeds)))
  }

  lists.join("\n")
}

// Each finding begins with the options that the run command needs, to repeat it in detail.
fn options_for(choices: [Choice]) -> Text {
  claim every choice in choices {
    result.contains("--{choice.name} {shlex.quote(choice.value)} ")
  }

  choices.map(choice => "--{choice.name} {shlex.quote(choice.value)} ").join("")
}

fn disagreement_lines(row: Row) -> List<Text> {
  row.summary.disagreements.map(found => disagreement_line(row.choices, found))
}

pub fn disagreement_line(choices: [Choice], found: Disagreement) -> Text {
  claim result.starts_with("{options_for(choices)}--seed {found.seed}:")
  claim every (proposal, size) in found.camp_sizes {
    result.contains(" {size} decided {proposal_name(proposal)}")
  }

  camps = found.camp_sizes.map(((proposal, size)) => "{size} decided {proposal_name(proposal)}")
  labeled("{options_for(choices)}--seed {found.seed}", camps)
}

// As in "label: one, two".
fn labeled(label: Str, parts: [Text]) -> Text {
  claim result.starts_with(label + ":")

  // With the space, a claim on "2 decided A" can't be met by "12 decided A".
  claim every part in parts { result.contains(" " + part) }

  "{label}: {parts.join(", ")}"
}

// A line for each case in which `seeds_of` finds any seeds.
fn seeds_lines(rows: [Row], seeds_of: fn(Summary) -> [Int]) -> List<Text> {
  rows.filter_map(row => seeds_line(row.choices, seeds_of(row.summary)))
}

fn seeds_line(choices: [Choice], seeds: [Int]) -> Text? {
  claim (result is none) == seeds.is_empty()
  claim if result is some(line) {
    line.starts_with(options_for(choices)) and line.ends_with("--seed {id_ranges(seeds)}")
  }

  if seeds.is_empty() { none } else { "{options_for(choices)}--seed {id_ranges(seeds)}" }
}

pub spec fn entry(line: [u8]) -> [u8] { "  " + line + "\n" }

spec fn listing(title: [u8], lines: [Text]) -> [u8] {
  if lines.size == 0 {
    title + ": none\n"
  } else {
    title + ":\n" + lines.flat_map(line => entry(line))
  }
}

fn section(title: Str, lines: [Text]) -> Text {
  claim result == listing(title, lines)
  claim every line in lines { result.contains(entry(line)) }

  if lines.is_empty() { return "{title}: none\n" }
  "{title}:\n" + lines.map(line => "  {line}\n").join("")
}
