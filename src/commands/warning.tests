// The warning that a stall could take long.
import server/scenarios { CommandResult }
import ../main { snowball, tiny }

with scenarios

const warning =
  "warning: if a run stalls, it could take minutes or more. Lower --time-limit to shorten it.\n"

test "a run that could stall for minutes has a warning, and the same report" {
  stdout = """
    Seed 1: 300 honest nodes and 0 liars. Sample 20, quorum 14, streak 10.

    AGREED: every honest node decided the same proposal.

    proposal  started  decided
    A             150        0
    B             150      300

    Decisions: first 0.0107s, median 0.0131s, 90% 0.0139s, last 0.0149s
    Polls:     5049 started, 16.8 per honest node
    Messages:  201960 sent, 0 lost, 0 duplicated
    Answers:   84908 counted, 16066 too late, 0 repeated

    """
  expect snowball("run --min-delay 100us --max-delay 500us")
    == CommandResult { stdout, stderr: warning }
}

// The tiny network's round is 12, and its polls take 20ms, so 50,000s is just short enough.
test "each command warns once if any of its runs could stall for long" {
  (command, is_warned) = each(
    ("run --time-limit 50000s", false),
    ("run --time-limit 50001s", true),
    ("explain --time-limit 50000s", false),
    ("explain --time-limit 50001s", true),
    ("study --time-limit 50000s", false),
    ("study --time-limit 50001s", true),
    ("study --vary time-limit=1s,50001s", true),
    ("study --vary time-limit=50001s,50002s,1s", true),
    ("study --time-limit 50001s --vary time-limit=1s,50000s", false),
  )
  printed = snowball("{command} {tiny}")
  expect printed.exit_code == 0 and printed.stderr == if is_warned { warning } else { "" }
}

test "a run that's just at the limit on messages goes ahead, with a warning" {
  options =
    "--nodes 1000 --liars 990 --tactic stuff --sample 100 --quorum 100 --streak 1 " + "--start 0:1"
  stdout = """
    Seed 1: 10 honest nodes and 990 liars (stuff). Sample 100, quorum 100, streak 1.

    AGREED: every honest node decided the same proposal.

    proposal  started  decided
    A               0        0
    B              10       10

    Decisions: first 0.109s, median 0.110s, 90% 0.133s, last 0.176s
    Polls:     10 started, 1.0 per honest node
    Messages:  101100 sent, 0 lost, 0 duplicated
    Answers:   1000 counted, 41144 too late, 54044 repeated

    """
  expect snowball("run {options}") == CommandResult { stdout, stderr: warning }
}
