// What `study` prints.
import server/scenarios
import ../main { report_from, snowball, tiny }

with scenarios

test "study prints its report" {
  expect report_from("study {tiny} --seed 7 --runs 3") == """
    3 runs, from seed 7.

    agreed  stalled  disagreed  misled  undecided  mistaken   median      90%     last
         3        0          0       0      0.00%     0.00%  0.0400s  0.0400s  0.0400s

    Disagreements: none

    Stalls: none

    Misled: none

    """
}

test "study compares the values of --vary" {
  compared = snowball("study {tiny} --runs 2 --time-limit 1s --vary loss=0,100")
  expect compared.stdout.ends_with("Stalls:\n  --loss 100 --seed 1-2\n\nMisled: none\n")
}

// One honest node starts with each proposal, and decides the first answer that it hears.
const fickle = "--nodes 4 --liars 2 --sample 1 --streak 1"

test "a long study lists just the seeds that disagree when they're run alone" {
  var expected = ""
  for seed in 5..105 {
    if report_from("run {fickle} --seed {seed}").contains("DISAGREED") {
      expected.add("  --seed {seed}: 1 decided A, 1 decided B\n")
    }
  }

  count = expected.lines().size
  expect 40 < count < 100

  printed = report_from("study {fickle} --seed 5 --runs 100")
  expect printed.ends_with("Disagreements:\n{expected}\nStalls: none\n")
  expect printed.lines()[3].words().list()[..3].join(" ") == "{100 - count} 0 {count}"
}

test "each list of findings gives every varied option, quoted for a shell" {
  options = "--nodes 14 --liars 5 --tactic stubborn --sample 3 --streak 2 --loss 10 "
    + "--time-limit 1s --runs 3 --vary start=1:0,3:1 --vary 'timeout=150ms,1m 30s'"
  expect report_from("study {options}") == """
    3 runs of each case, from seed 1.

    start  timeout  agreed  stalled  disagreed  misled  undecided  mistaken  median     90%    last
      1:0    150ms       0        2          3       3     33.33%    37.04%  0.592s  0.841s  0.983s
      1:0   1m 30s       0        3          2       2     66.67%    14.81%  0.262s  0.383s  0.420s
      3:1    150ms       1        2          0       0      7.41%     0.00%  0.419s  0.637s  0.670s
      3:1   1m 30s       0        3          1       0     55.56%     3.70%  0.278s  0.400s  0.426s

    Disagreements:
      --start 1:0 --timeout 150ms --seed 1: 1 decided A, 8 decided B
      --start 1:0 --timeout 150ms --seed 2: 5 decided A, 1 decided B
      --start 1:0 --timeout 150ms --seed 3: 2 decided A, 1 decided B
      --start 1:0 --timeout '1m 30s' --seed 1: 2 decided A, 2 decided B
      --start 1:0 --timeout '1m 30s' --seed 3: 1 decided A, 2 decided B
      --start 3:1 --timeout '1m 30s' --seed 1: 1 decided A, 3 decided B

    Stalls:
      --start 1:0 --timeout 150ms --seed 2-3
      --start 1:0 --timeout '1m 30s' --seed 1-3
      --start 3:1 --timeout 150ms --seed 2-3
      --start 3:1 --timeout '1m 30s' --seed 1-3

    Misled:
      --start 1:0 --timeout 150ms --seed 1-3
      --start 1:0 --timeout '1m 30s' --seed 1, 3

    """
}

test "an answer at the timeout is too late, but a decision at the time limit counts" {
  options = "--nodes 4 --sample 3 --streak 2 --start 0:1 --max-delay 10ms --runs 1 "
    + "--vary timeout=20ms,20001us --vary time-limit=39999us,40ms"
  expect report_from("study {options}") == """
    1 run of each case, from seed 1.

    timeout  time-limit  agreed  stalled  disagreed  misled  undecided  mistaken   median      90%     last
       20ms     39999us       0        1          0       0    100.00%     0.00%        -        -        -
       20ms        40ms       0        1          0       0    100.00%     0.00%        -        -        -
    20001us     39999us       0        1          0       0    100.00%     0.00%        -        -        -
    20001us        40ms       1        0          0       0      0.00%     0.00%  0.0400s  0.0400s  0.0400s

    Disagreements: none

    Stalls:
      --timeout 20ms --time-limit 39999us --seed 1
      --timeout 20ms --time-limit 40ms --seed 1
      --timeout 20001us --time-limit 39999us --seed 1

    Misled: none

    """
}

test "a few undecided nodes among many aren't rounded away" {
  options = "--nodes 100 --sample 1 --streak 2 --start 1:0 --time-limit 383ms --runs 300"
  expect report_from("study {options}") == """
    300 runs, from seed 1.

    agreed  stalled  disagreed  misled  undecided  mistaken  median     90%    last
       299        1          0       0     <0.01%     0.00%  0.220s  0.287s  0.381s

    Disagreements: none

    Stalls:
      --seed 239

    Misled: none

    """
}
