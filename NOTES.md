# Notes

## Open questions about the spec
- **How many answers win a poll?** The spec doesn't say. Students set a quorum, which has to be more
  than half of the sample, so that two proposals can never win the same poll.
- **What does a node decide if its streak is for one proposal, and it has more confidence in
  another?** It decides the streak's proposal, since the spec says that consecutive wins decide.
- **What is a stall?** A run in which some honest node is still undecided at the time limit. It
  might have decided later.

## Rules that must always hold
1. A peer counts at most once in a poll, and only if it was asked.
2. Answers to old polls never count.
3. A failed poll resets the winning streak to zero.
4. A node decides when one proposal has won enough polls in a row, and never sooner.
5. A node never changes its decision.
6. Every disagreement between honest nodes is reported, and none is made up.
7. The same options and seed always give the same report.
