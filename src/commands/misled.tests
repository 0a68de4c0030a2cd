// Runs that liars mislead, and which nodes count as mistaken.
import random
import server/scenarios
import ../main { column, report_from }
import ../wording { id_ranges }

with scenarios

// A's share rounds down to no node.
test "a run can agree and be misled" {
  options = "--nodes 12 --liars 7 --sample 11 --quorum 7 --tactic balance --start 1:999 "
    + "--streak 1 --min-delay 10ms --max-delay 10ms"
  expect report_from("run {options}") == """
    Seed 1: 5 honest nodes and 7 liars (balance). Sample 11, quorum 7, streak 1.

    AGREED: every honest node decided the same proposal.
    MISLED: honest nodes decided a proposal that no honest node started with.
      decided A: 0-4

    proposal  started  decided
    A               0        5
    B               5        0

    Decisions: first 0.0200s, median 0.0200s, 90% 0.0200s, last 0.0200s
    Polls:     5 started, 1.0 per honest node
    Messages:  110 sent, 0 lost, 0 duplicated
    Answers:   55 counted, 0 too late, 0 repeated

    """
}

test "a misled run's verdict ends with the liars' proposals, in order" {
  options = "--nodes 20 --liars 12 --sample 3 --quorum 2 --tactic random --start 1:0:0 "
    + "--streak 2 --time-limit 400ms --seed 16"
  expect report_from("run {options}") == """
    Seed 16: 8 honest nodes and 12 liars (random). Sample 3, quorum 2, streak 2.

    DISAGREED: honest nodes decided different proposals.
      decided A: 3
      decided B: 2
      decided C: 1
    STALLED: not every honest node decided within the time limit.
      undecided: 0, 4-7
    MISLED: honest nodes decided a proposal that no honest node started with.
      decided B: 2
      decided C: 1

    proposal  started  decided
    A               8        1
    B               0        1
    C               0        1
    none                     5

    Decisions: first 0.171s, median 0.217s, 90% 0.350s, last 0.384s
    Polls:     23 started, 2.9 per honest node
    Messages:  132 sent, 0 lost, 0 duplicated
    Answers:   51 counted, 6 too late, 0 repeated

    """
}

// Every honest node starts with A, and only liars bring in B.
const besieged = "--start 1:0 --tactic stubborn --sample 5 --quorum 3 --streak 3"

test "a study counts and lists its misled runs" {
  options = "{besieged} --runs 2 --vary liars=0,100,135"
  expect report_from("study {options}") == """
    2 runs of each case, from seed 1.

    liars  agreed  stalled  disagreed  misled  undecided  mistaken  median     90%    last
        0       2        0          0       0      0.00%     0.00%  0.334s  0.379s  0.439s
      100       0        0          2       2      0.00%    74.00%  0.733s  1.288s  1.736s
      135       0        0          2       2      0.00%    97.88%  0.509s  0.731s  0.971s

    Disagreements:
      --liars 100 --seed 1: 61 decided A, 139 decided B
      --liars 100 --seed 2: 43 decided A, 157 decided B
      --liars 135 --seed 1: 5 decided A, 160 decided B
      --liars 135 --seed 2: 2 decided A, 163 decided B

    Stalls: none

    Misled:
      --liars 100 --seed 1-2
      --liars 135 --seed 1-2

    """
}

test "a study that could have been misled says that it wasn't" {
  options = "--nodes 30 --sample 5 --start 1:0 --tactic silent --time-limit 2s --runs 2 "
    + "--vary liars=0,20"
  expect report_from("study {options}") == """
    2 runs of each case, from seed 1.

    liars  agreed  stalled  disagreed  misled  undecided  mistaken  median     90%    last
        0       2        0          0       0      0.00%     0.00%  1.296s  1.370s  1.463s
       20       0        2          0       0    100.00%     0.00%       -       -       -

    Disagreements: none

    Stalls:
      --liars 20 --seed 1-2

    Misled: none

    """
}

// With 4 nodes, A's share of 1:4 rounds down to none.
test "one case with a proposal that nobody starts with is enough for the column" {
  (nodes, is_shown) = each(("5,6", false), ("4,5", true), ("5,4", true))
  printed = report_from("study --sample 3 --start 1:4 --runs 1 --vary nodes={nodes}")
  expect printed.contains("  misled  ") == is_shown
  expect printed.ends_with("\nMisled: none\n") == is_shown
}

test "the nodes that liars win over are mistaken, and not those that held out" {
  printed = report_from("study {besieged} --runs 2 --vary liars=0,100,135")
  expect column(printed, "mistaken") == ["0.00%", "74.00%", "97.88%"]

  all_won_over = report_from("study --start 1:0 --liars 150 --tactic stubborn --runs 1")
  expect column(all_won_over, "mistaken") == ["100.00%"]
}

test "liars who win everyone over only mislead if no honest node started with them" {
  options = "--liars 150 --tactic stubborn --runs 3 --vary start=1:0,99:1"
  expect report_from("study {options}") == """
    3 runs of each case, from seed 1.

    start  agreed  stalled  disagreed  misled  undecided  mistaken  median     90%    last
      1:0       3        0          0       3      0.00%   100.00%  2.007s  2.159s  2.313s
     99:1       3        0          0       0      0.00%     0.00%  1.962s  2.096s  2.266s

    Disagreements: none

    Stalls: none

    Misled:
      --start 1:0 --seed 1-3

    """
}

test "the largest camp is mistaken if only liars brought in its proposal" {
  options = "--nodes 30 --liars 9 --sample 3 --quorum 2 --streak 2 --tactic stubborn --runs 3 "
    + "--vary start=1:1:0,1:1:1"
  expect report_from("study {options}") == """
    3 runs of each case, from seed 1.

    start  agreed  stalled  disagreed  misled  undecided  mistaken  median     90%    last
    1:1:0       0        0          3       3      0.00%    63.49%  0.497s  0.897s  1.406s
    1:1:1       2        0          1       0      0.00%     1.59%  0.307s  0.512s  0.691s

    Disagreements:
      --start 1:1:0 --seed 1: 2 decided A, 7 decided B, 12 decided C
      --start 1:1:0 --seed 2: 10 decided B, 11 decided C
      --start 1:1:0 --seed 3: 6 decided B, 15 decided C
      --start 1:1:1 --seed 3: 1 decided B, 20 decided C

    Stalls: none

    Misled:
      --start 1:1:0 --seed 1-3

    """
}

// A small network, in which a share is often zero or rounds down to no node, and runs often stall.
fn drawn_options(seed: u32) -> Text {
  var rng = random.new(seed)
  nodes = rng.between(4, 12)
  shares = List.filled_by(rng.between(1, 3), _ => ["0", "1", "9"][rng.below(3)])
  "--nodes {nodes} --liars {rng.below(nodes)} --start 1:{shares.join(":")} "
    + "--tactic {["random", "stubborn", "balance", "flatter"][rng.below(4)]} "
    + "--sample {rng.between(1, 3)} --streak {rng.between(1, 2)} --time-limit 400ms"
}

data Tally { proposal: Text, started: Int, decided: Int }

// The proposals' rows in a run's table.
fn tallies(report: Str) -> List<Tally> {
  report.split_text("\n\n").list()[2].lines().filter_map(line => {
    [proposal, started, decided] = line.words().list() else return none
    Tally { proposal, started: try started.to_int(), decided: try decided.to_int() }
  })
}

test "run and study report just the runs that the tables show were misled" (seed: u32) {
  options = drawn_options(seed)
  var misled_seeds = List<Int>(), has_unstarted = false
  for run_seed in 1..=3 {
    report = report_from("run {options} --seed {run_seed}")
    unstarted = tallies(report).filter(row => row.started == 0)
    has_unstarted = not unstarted.is_empty()
    expected = unstarted.filter(row => row.decided > 0).map(row => "  decided {row.proposal}")
    if not expected.is_empty() { misled_seeds.push(run_seed) }

    finding = report.split_text("\n\n").list()[1].cut_text("MISLED").1
    expect (finding is none) == expected.is_empty()
    if finding is some(text) {
      expect text.lines()[1..].map(line => "{line.cut(':').0}") == expected
    }
  }

  printed = report_from("study {options} --runs 3")
  if has_unstarted {
    listed = if misled_seeds.is_empty() { " none" } else { "\n  --seed {id_ranges(misled_seeds)}" }

    expect printed.ends_with("\n\nMisled:{listed}\n")
    expect column(printed, "misled") == ["{misled_seeds.size}"]
  } else {
    expect not printed.lower_ascii().contains("misled")
  }
}

test "a study's mistaken share is what the tables of its runs add up to" (seed: u32) {
  options = drawn_options(seed)
  var honest = 0, mistaken = 0
  for run_seed in 1..=3 {
    rows = tallies(report_from("run {options} --seed {run_seed}"))
    right = rows.filter(row => row.started > 0).map(row => row.decided).max() else 0
    honest += rows.sum(row => row.started)
    mistaken += rows.sum(row => row.decided) - right
  }

  expect column(report_from("study {options} --runs 3"), "mistaken")
    == ["{(100.0 * F64(mistaken) / F64(honest)).to_fixed(2)}%"]
}
