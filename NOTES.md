# Notes

## Rules that must always hold
1. A peer counts at most once in a poll, and only if it was asked. Answers to old polls never count.
2. A node decides when one proposal has won enough polls in a row, and never sooner. A failed poll resets
   that streak to zero.
3. A node never changes its decision, even in a restart.
4. Every disagreement between honest nodes and every misled run is reported, by `run` and by `study`, and
   none is made up.
5. A node that decided a proposal which no honest node started with always counts as mistaken.
6. The same options and seed always give the same report. If they're accepted, they give the same run in
   every version and every command, whatever `explain` follows and whatever its step: the same decisions,
   times and messages.
7. An explanation is true and whole. Every poll is counted exactly once, and a node's rows are the
   polls that it really had, leading to the decision that the verdict gives it.
8. Until its restart, a run is the very run that it would be without `--restart`.
9. Options with two `--restart`s, or whose round times overlap is over 10,000,000, are refused before any
   run starts, even if only a study's last case is too large. That limit refuses nothing smaller.
10. If any run's round times length is over 30,000,000, there's one warning before the first run starts.
    There's none otherwise, and none with a refusal. It never changes the report or the exit status.

## Other rules
These are the rules that neither SPEC.md nor README.md gives.

### Polls and decisions
- All honest nodes start at time zero, and each starts its next poll as soon as the last one ends. So an
  undecided node always has an open poll, even if that only started at the time limit.
- A poll ends as soon as a proposal has a quorum. One that can no longer be won still waits for its last
  answer or its timeout. An answer is "too late" once its poll has ended, or exactly at the timeout.
- A poll that another proposal wins starts a new streak, of one. A node decides its streak's proposal, even
  if it has more confidence in another.
- A decision exactly at the time limit counts.

### Nodes and the network
- Nodes are numbered from 0: first those that start with A, then B and so on, and the liars last.
  When the shares don't divide evenly, each running total is rounded down.
- Liars never poll, and can't answer in another node's name. All of them use the same tactic, and
  they always know how many honest nodes prefer each proposal.
- Loss and duplication apply to each query and each answer separately, including the liars'. So a
  liar that sends many copies has one vote, but it tends to arrive sooner and is seldom lost.
- Delays are uniform between the shortest and the longest.

### Options
- Delays, timeouts and the time limit have to be longer than zero. In any option, a time above 2^60us, which
  is about 36,000 years, is malformed. `--restart` has no other upper limit.
- A number that doesn't fit in 64 bits is refused as out of range, without naming a limit. In
  `--follow`, it makes the list malformed.
- Every case of a study uses the same seeds.
- An option that `--vary` overrides still has to be in its own range, and two `--restart`s are still refused.
- A run's work has no limit. Only its round times overlap has one, which is checked after everything else.
- The limits on `--every` and `--follow` are on what's typed. The default step may be below a
  ten-thousandth of the time limit, and the default may follow more than 1,000 nodes.
- `--follow` allows spaces around an id or a range, but not inside one. `3-3` is node 3.

### Reports
- A finding's options are quoted for a shell where they need it, as in `--timeout '1m 30s'`.
- Median and 90% times are exact: they're taken from every decision, and interpolated between
  neighboring ones.
- Times are printed to the millisecond, so two rows of an explanation can show the same time. One below
  0.1s has three significant digits, down to the microsecond.
