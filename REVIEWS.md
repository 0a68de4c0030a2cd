# Reviews

## 2027-01-08, at 1da01fb

**No bug found.**

### What I tried
- 6,000 explanations and 1,500 studies of up to 24 nodes, against a throwaway model in Python that shares
  no code with the program. Every verdict, count, time and row matched. They covered every tactic, up to
  30 proposals, shares of zero, total loss and duplication, many ties, and restarts at a timeout, at an
  answer, at the time limit and just after it.
- The owner's 23 cases, and the commands in README.md. All match.
- Odd and malformed times, percentages, shares and `--vary` lists, the largest seeds and streak, and times
  of thousands of years. Each was run, or refused with exit 2.
- Large inputs: an explanation of 100,000 nodes with a restart and 1,000 followed (6 s), two cases of
  100,000 runs (21 s, 2.8 GB), a study of 30,000 cases (1 s), and 2,700 proposals (15 s).
- Five deliberate slips, in a scratch copy. The tests caught each one, but every claim was still proved,
  so README.md now says that those parts are only tested. The slips were: `explain` ignores `--follow` and
  the limit on `--every`; it shows short polls as split; every sample is the lowest ids; a node stops
  polling; and a list of ids or seeds stops after three ranges.

### For the owner to decide
None of these breaks a written rule, but each could hurt a user.

1. **A restart spares the nodes that have decided** (the open question in NOTES.md). So a late power cut
   looks cheap: `study --runs 10 --vary restart=2s,2.7s,1m` gives medians of 4.197s, 2.501s and 2.501s.
   The ticket makes no exception, but this is the reading that keeps SPEC.md's rule on decisions.
2. **A run's work has no limit, and it prints nothing until it ends.** README.md warns of this, but small
   changes to the defaults get there. With the machine's four cores busy, `run --timeout 1ms` took 400 s,
   and a stall on a fast network, `run --min-delay 100us --max-delay 500us --liars 30 --tactic balance`,
   took 115 s. Each sends about 360 million messages, and a default study is 100 such runs. Should there
   be a warning, or a limit on messages?
3. **A large sample's memory has no limit either.** `run --nodes 4000 --sample 3999 --time-limit 1ms` took
   1.4 GB, four times what half as many nodes took. At that rate, a student who tries everyone polling
   everyone with 20,000 nodes needs 35 GB, and nothing refuses it. I didn't run that size.
4. **A second `--restart` silently replaces the first.** `run --restart 1s --restart 2s` prints just what
   `run --restart 2s` does, and no report shows the time, so it can pass for two power cuts. Every plain
   option takes its last value, which README.md's way of repeating a finding relies on.
5. **Rounding the shares favors the last proposal.** With `--liars 150`, `--start 1:1000` gives A no node,
   but `--start 1000:1` gives B one. So when `--tactic stubborn` wins all 150 over to B in that run, it's
   reported as `AGREED`, with no `MISLED`. It follows the rounding rule in NOTES.md.
