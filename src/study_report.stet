// The report on a study.
import shlex
import unicode
import ./study { Disagreement, Summary }
import ./sweep { Choice }
import ./wording { id_ranges, proposal_name, time_quantiles }

pub data Row { choices: List<Choice>, summary: Summary }

// Every row has choices for the same options.
pub fn describe(first_seed: Int, run_count: Int, rows: [Row]) -> Text {
  require rows.size > 0
  claim result.starts_with("{run_count.with_noun("run", "runs")}")

  // Every disagreement of every case is printed, however many there are.
  claim every row in rows {
    every found in row.summary.disagreements {
      result.contains(entry(disagreement_line(row.choices, found)))
    }
  }

  // The two lists end the report, and hold nothing else.
  spec disagreements = rows.flat_map(row => {
    row.summary.disagreements.map(found => disagreement_line(row.choices, found))
  })

  spec stalls = rows.filter_map(stall_line)
  claim result.ends_with(listing("Disagreements", disagreements) + "\n" + listing("Stalls", stalls))

  each_case = if rows.size > 1 { " of each case" } else { "" }
  [
    "{run_count.with_noun("run", "runs")}{each_case}, from seed {first_seed}.\n",
    summary_table(rows),
    section("Disagreements", rows.flat_map(disagreement_lines)),
    section("Stalls", rows.filter_map(stall_line)),
  ].join("\n")
}

const columns: List<Text> = [
  "agreed", "stalled", "disagreed", "undecided", "mistaken", "median", "90%", "last",
]

fn summary_table(rows: [Row]) -> Text {
  header = rows[0].choices.map(choice => choice.name) + columns
  body = rows.map(row => row.choices.map(choice => choice.value) + cells(row.summary))
  unicode.format_table([header] + body, List.filled(header.size, unicode.Align.right))
}

fn cells(summary: Summary) -> List<Text> {
  counts: List<Text> = [
    "{summary.agreed_count}",
    "{summary.stalled_seeds.size}",
    "{summary.disagreements.size}",
    percentage(summary.undecided_count, summary.honest_count),
    percentage(summary.mistaken_count, summary.honest_count),
  ]
  counts + (time_quantiles(summary.decision_times, [0.5, 0.9, 1.0]) else ["-", "-", "-"])
}

// Rounding never makes a few nodes look like none, or nearly all look like all.
fn percentage(part: Int, whole: Int) -> Text {
  digits = (100.0 * F64(part) / F64(whole)).to_fixed(2)
  if digits == "0.00" and part > 0 { return "<0.01%" }
  if digits == "100.00" and part < whole { return ">99.99%" }
  "{digits}%"
}

// Each finding begins with the options that the run command needs, to repeat it in detail.
fn options_for(choices: [Choice]) -> Text {
  claim every choice in choices {
    result.contains("--{choice.name} {shlex.quote(choice.value)} ")
  }

  choices.map(choice => "--{choice.name} {shlex.quote(choice.value)} ").join("")
}

fn disagreement_lines(row: Row) -> List<Text> {
  row.summary.disagreements.map(found => disagreement_line(row.choices, found))
}

pub fn disagreement_line(choices: [Choice], found: Disagreement) -> Text {
  claim result.starts_with("{options_for(choices)}--seed {found.seed}:")
  claim every (proposal, size) in found.camp_sizes {
    result.contains(" {size} decided {proposal_name(proposal)}")
  }

  "{options_for(choices)}--seed {found.seed}:{camps(found)}"
}

fn camps(found: Disagreement) -> Text {
  found.camp_sizes.map(((proposal, size)) => " {size} decided {proposal_name(proposal)}").join(",")
}

fn stall_line(row: Row) -> Text? {
  claim (result is none) == row.summary.stalled_seeds.is_empty()
  claim if result is some(line) {
    line.starts_with(options_for(row.choices))
      and line.ends_with("--seed {id_ranges(row.summary.stalled_seeds)}")
  }

  seeds = row.summary.stalled_seeds
  if seeds.is_empty() { none } else { "{options_for(row.choices)}--seed {id_ranges(seeds)}" }
}

pub spec fn entry(line: [u8]) -> [u8] { "  " + line + "\n" }

spec fn listing(title: [u8], lines: [Text]) -> [u8] {
  if lines.size == 0 {
    title + ": none\n"
  } else {
    title + ":\n" + lines.flat_map(line => entry(line))
  }
}

fn section(title: Str, lines: [Text]) -> Text {
  claim result == listing(title, lines)
  claim every line in lines { result.contains(entry(line)) }

  if lines.is_empty() { return "{title}: none\n" }
  "{title}:\n" + lines.map(line => "  {line}\n").join("")
}
