// The report on a study.
import unicode
import ./study { Disagreement, Summary }
import ./wording { id_ranges, proposal_name, time_quantiles }

pub fn describe(first_seed: Int, run_count: Int, summary: Summary) -> Text {
  heading = "{run_count.with_noun("run", "runs")}, from seed {first_seed}.\n"
  [heading, summary_table(summary), disagreements(summary), stalls(summary)].join("\n")
}

const columns: List<Text> = [
  "agreed", "stalled", "disagreed", "undecided", "mistaken", "median", "90%", "last",
]

fn summary_table(summary: Summary) -> Text {
  unicode.format_table([columns, cells(summary)], List.filled(columns.size, unicode.Align.right))
}

fn cells(summary: Summary) -> List<Text> {
  counts: List<Text> = [
    "{summary.agreed_count}",
    "{summary.stalled_seeds.size}",
    "{summary.disagreements.size}",
    percentage(summary.undecided_count, summary.honest_count),
    percentage(summary.mistaken_count, summary.honest_count),
  ]
  counts + (time_quantiles(summary.decision_times, [0.5, 0.9, 1.0]) else ["-", "-", "-"])
}

// Rounding never makes a few nodes look like none, or nearly all look like all.
fn percentage(part: Int, whole: Int) -> Text {
  digits = (100.0 * F64(part) / F64(whole)).to_fixed(2)
  if digits == "0.00" and part > 0 { return "<0.01%" }
  if digits == "100.00" and part < whole { return ">99.99%" }
  "{digits}%"
}

fn disagreements(summary: Summary) -> Text {
  section(
    "Disagreements",
    summary.disagreements.map(found => "--seed {found.seed}: {camps(found)}"),
  )
}

fn camps(found: Disagreement) -> Text {
  found.camp_sizes.map(((proposal, size)) => "{size} decided {proposal_name(proposal)}").join(", ")
}

fn stalls(summary: Summary) -> Text {
  section(
    "Stalls",
    if summary.stalled_seeds.is_empty() {
      []
    } else {
      ["--seed {id_ranges(summary.stalled_seeds)}"]
    },
  )
}

fn section(title: Str, lines: [Text]) -> Text {
  if lines.is_empty() { return "{title}: none\n" }
  "{title}:\n" + lines.map(line => "  {line}\n").join("")
}
