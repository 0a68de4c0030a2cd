import ./network { Traffic }
import ./outcome { AnswerCounts, outcome_of }
import ./setup { calm_setup }

test "a run that disagrees, stalls and is misled reports all three, and names the nodes" {
  setup = Setup { ..calm_setup(), node_count: 8, liar_count: 1, shares: [1, 0, 0] }
  outcome = Outcome {
    ..outcome_of("22-0--2", starts: "0000000"),
    traffic: Traffic { sent: 90, lost: 8, duplicated: 7 },
    answers: AnswerCounts { counted: 30, stale: 6, repeated: 5 },
  }

  expect describe(setup, outcome) == """
    Seed 1: 7 honest nodes and 1 liar (silent). Sample 4, quorum 3, streak 5.

    DISAGREED: honest nodes decided different proposals.
      decided A: 3
      decided C: 0-1, 6
    STALLED: not every honest node decided within the time limit.
      undecided: 2, 4-5
    MISLED: honest nodes decided a proposal that no honest node started with.
      decided C: 0-1, 6

    proposal  started  decided
    A               7        1
    B               0        0
    C               0        3
    none                     3

    Decisions: first 1.000s, median 3.000s, 90% 6.100s, last 7.000s
    Polls:     28 started, 4.0 per honest node
    Messages:  90 sent, 8 lost, 7 duplicated
    Answers:   30 counted, 6 too late, 5 repeated

    """
}

test "the verdict is right for every way that four nodes can end" {
  nodes = List.filled_by(4, _ => each("0", "1", "2", "-")).join("")
  starts = each("0000", "0002", "0112")
  decided = ["0", "1", "2"].filter(proposal => nodes.contains(proposal))
  is_split = decided.size > 1
  lines = verdict(outcome_of(nodes, starts)).lines().map(line => "{line.cut(':').0}")
  expect lines.has("MISLED") == decided.any(proposal => not starts.contains(proposal))
  expect lines.has("DISAGREED") == is_split
  expect lines.has("STALLED") == nodes.contains("-")
  expect lines.has("AGREED") == (not is_split and not nodes.contains("-"))
}
