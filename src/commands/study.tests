// What `study` prints.
import server/scenarios
import ../main { report_from, snowball, tiny }

with scenarios

test "study prints its report" {
  expect report_from("study {tiny} --seed 7 --runs 3") == """
    3 runs, from seed 7.

    agreed  stalled  disagreed  misled  undecided  mistaken   median      90%     last
         3        0          0       0      0.00%     0.00%  0.0400s  0.0400s  0.0400s

    Disagreements: none

    Stalls: none

    Misled: none

    """
}

test "study compares the values of --vary" {
  compared = snowball("study {tiny} --runs 2 --time-limit 1s --vary loss=0,100")
  expect compared.stdout.ends_with("Stalls:\n  --loss 100 --seed 1-2\n\nMisled: none\n")
}

// One honest node starts with each proposal, and decides the first answer that it hears.
const fickle = "--nodes 4 --liars 2 --sample 1 --streak 1"

test "a long study lists just the seeds that disagree when they're run alone" {
  var expected = ""
  for seed in 5..105 {
    if report_from("run {fickle} --seed {seed}").contains("DISAGREED") {
      expected.add("  --seed {seed}: 1 decided A, 1 decided B\n")
    }
  }

  count = expected.lines().size
  expect 40 < count < 100

  printed = report_from("study {fickle} --seed 5 --runs 100")
  expect printed.ends_with("Disagreements:\n{expected}\nStalls: none\n")
  expect printed.lines()[3].words().list()[..3].join(" ") == "{100 - count} 0 {count}"
}
