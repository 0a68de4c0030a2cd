# Notes

## Open questions about the spec
- Should the limit on memory count timers? Round times overlap only counts messages, and a poll's timer is
  kept until it's due, even if the poll has ended. So `run --sample 1 --streak 1000000000 --timeout 1h
  --min-delay 1us --max-delay 1us` is accepted, with the warning, and needs about 8 GB for each simulated
  second. The owner asked for that one rule and no other new refusal, so README.md only describes this.

## Rules that must always hold
1. A peer counts at most once in a poll, and only if it was asked.
2. Answers to old polls never count.
3. A failed poll resets the winning streak to zero.
4. A node decides when one proposal has won enough polls in a row, and never sooner.
5. A node never changes its decision, even in a restart.
6. Every disagreement between honest nodes is reported, and none is made up.
7. The same options and seed always give the same report. A seed that a student wrote down still gives
   the same run, if its options are accepted: the same decisions, times and messages.
8. A node that decided a proposal which no honest node started with always counts as mistaken.
9. Every misled run is reported, by `run` and by `study`, and none is made up.
10. Explaining a run never changes it. It's the very run that `run` and `study` have for those options
    and that seed, whatever is followed and whatever the step.
11. An explanation is true and whole. Every poll is counted exactly once, and a node's rows are the
    polls that it really had, leading to the decision that the verdict gives it.
12. Until its restart, a run is the very run that it would be without `--restart`.
13. Options whose round times overlap is over 10,000,000 are refused before any run starts, even if only
    a study's last case is too large. That limit refuses nothing smaller.
14. A `--restart` is never dropped for a second one. Options with two are refused before any run starts.
15. If any run's round times length is over 30,000,000, there's one warning before the first run starts.
    There's none otherwise, and none with a refusal. It never changes the report or the exit status.

## Other rules
- A poll ends as soon as a proposal has a quorum, so the rest of its answers are "too late". An answer
  that arrives exactly at the timeout is too late as well.
- A poll that can no longer be won still waits for its last answer or its timeout.
- The quorum has to be more than half of the sample, so two proposals can never win the same poll. The
  default is two thirds of the sample, rounded up.
- A node's confidence in a proposal is the number of polls that it has won since the node started or
  restarted. A poll changes a node's preference only for a proposal in which it has strictly more
  confidence.
- A poll that another proposal wins starts a new streak, of one.
- A node decides its streak's proposal, even if it has more confidence in another.
- A node that has decided stops polling, and goes on answering with its decision.
- All honest nodes start at time zero, and each starts its next poll as soon as the last one ends.
- At the time of `--restart`, the undecided honest nodes restart once, lowest id first, and before
  anything else that's due then. So an answer that arrives just then is too late, even if it would have
  brought the run's last decision.
- A restart fails a node's open poll as a timeout would, clears its streak and confidence, and returns it
  to the proposal that it started with. Its next poll starts at once, with the next number.
- Two `--restart`s are refused even if `--vary restart=` would override them.
- `--restart` has no upper limit of its own. In any option, a time above 2^60us, which is about 36,000
  years, is malformed.
- Nodes are numbered from 0: first those that start with A, then B and so on, and the liars last.
  When the shares don't divide evenly, each running total is rounded down.
- Liars never poll, and can't answer in another node's name. All of them use the same tactic, and
  they always know how many honest nodes prefer each proposal.
- Loss and duplication apply to each query and each answer separately, including the liars'. So a
  liar that sends many copies has one vote, but it tends to arrive sooner and is seldom lost.
- Delays are uniform between the shortest and the longest. Delays, timeouts and the time limit have to
  be longer than zero.
- A run ends at the last honest decision. A decision exactly at the time limit counts.
- A run has stalled if an honest node is still undecided at the time limit. It might have decided later.
- A run's work has no limit. Only its round times overlap has one, which is checked after everything else.
- The warning on stalls goes by each case alone, and not by `--runs` or the number of cases.
- Every case of a study uses the same seeds. `--vary` overrides the plain option of the same name,
  which still has to be in its own range.
- A finding's options are quoted for a shell where they need it, as in `--timeout '1m 30s'`.
- Median and 90% times are exact: they're taken from every decision, and interpolated between
  neighboring ones.
- Times are printed to the millisecond. One below 0.1s has three significant digits, down to the
  microsecond.
- An undecided node always has an open poll, even if that only started at the time limit.
- The limits on `--every` and `--follow` are on what's typed. The default step may be below a
  ten-thousandth of the time limit, and the default may follow more than 1,000 nodes.
- `--follow` allows spaces around an id or a range, but not inside one. `3-3` is node 3.
- Two rows of an explanation can show the same time, if they're less than a millisecond apart.
- A number that doesn't fit in 64 bits is refused as out of range, without naming a limit. In
  `--follow`, it makes the list malformed.
- A report exits with 0, even if it finds stalls or disagreements. Bad options exit with 2.
