# Reviews

## 2027-01-08, at 1da01fb

**No bug found.**

### What I tried
- 6,000 explanations and 1,500 studies of up to 24 nodes, against a throwaway model in Python that shares
  no code with the program. Every verdict, count, time and row matched. They covered every tactic, up to
  30 proposals, shares of zero, total loss and duplication, many ties, and restarts at a timeout, at an
  answer, at the time limit and just after it.
- The owner's 23 cases, and the commands in README.md. All match.
- Odd and malformed times, percentages, shares and `--vary` lists, the largest seeds and streak, and times
  of thousands of years. Each was run, or refused with exit 2.
- Large inputs: an explanation of 100,000 nodes with a restart and 1,000 followed (6 s), two cases of
  100,000 runs (21 s, 2.8 GB), a study of 30,000 cases (1 s), and 2,700 proposals (15 s).
- Five deliberate slips, in a scratch copy. The tests caught each one, but every claim was still proved,
  so README.md now says that those parts are only tested. The slips were: `explain` ignores `--follow` and
  the limit on `--every`; it shows short polls as split; every sample is the lowest ids; a node stops
  polling; and a list of ids or seeds stops after three ranges.

### For the owner to decide
None of these breaks a written rule, but each could hurt a user.

1. **A restart spares the nodes that have decided** (the open question in NOTES.md). So a late power cut
   looks cheap: `study --runs 10 --vary restart=2s,2.7s,1m` gives medians of 4.197s, 2.501s and 2.501s.
   The ticket makes no exception, but this is the reading that keeps SPEC.md's rule on decisions.
2. **A run's work has no limit, and it prints nothing until it ends.** README.md warns of this, but small
   changes to the defaults get there. With the machine's four cores busy, `run --timeout 1ms` took 400 s,
   and a stall on a fast network, `run --min-delay 100us --max-delay 500us --liars 30 --tactic balance`,
   took 115 s. Each sends about 360 million messages, and a default study is 100 such runs. Should there
   be a warning, or a limit on messages?
3. **A large sample's memory has no limit either.** `run --nodes 4000 --sample 3999 --time-limit 1ms` took
   1.4 GB, four times what half as many nodes took. At that rate, a student who tries everyone polling
   everyone with 20,000 nodes needs 35 GB, and nothing refuses it. I didn't run that size.
4. **A second `--restart` silently replaces the first.** `run --restart 1s --restart 2s` prints just what
   `run --restart 2s` does, and no report shows the time, so it can pass for two power cuts. Every plain
   option takes its last value, which README.md's way of repeating a finding relies on.
5. **Rounding the shares favors the last proposal.** With `--liars 150`, `--start 1:1000` gives A no node,
   but `--start 1000:1` gives B one. So when `--tactic stubborn` wins all 150 over to B in that run, it's
   reported as `AGREED`, with no `MISLED`. It follows the rounding rule in NOTES.md.

## 2027-01-09, at d109c36

**No bug found.** The five points above are still open.

### What I tried
This review looked where the one above didn't. Its scripts aren't committed.

- **The odds, against exact arithmetic.** A model that draws the program's own random numbers can't see a
  bias in them. So I worked out the exact chances of agreeing, stalling and disagreeing for six networks of
  4 or 5 nodes with a fixed delay, two of them with a restart, and ran a million seeds of each. I also
  worked out the mean number of polls for 5,000 nodes under loss, duplication, a tight timeout and silent
  liars. All 22 figures were within two standard errors.
- **Old seeds, against old builds,** for 300 sets of options with up to 700 nodes. `run`, `study` and
  `explain` print the same bytes as they did before `--restart` (cfdaed0). `run` also matches the build
  from before `MISLED` (e7d83b8), apart from that finding.
- **The time before a restart.** For those 300, each row of `explain` before the restart is the same
  without the option. For 100 of them, a study says the same on one core as on four, and a development
  build gives the same explanation.
- **Repeating a finding,** as README.md says to. I pasted 991 findings from 25 studies into a shell, with
  quoted times, signed numbers, and options that override the study's own. Each happened again.
- **Output that can't be written:** a full disk, a file cut short by a size limit, and a closed output.
  Each says so and exits with 101, so a lost report can't pass for a whole one.
- **Odd text:** bytes that aren't UTF-8, tabs and newlines in `--vary`, decimal commas, and fractions of a
  microsecond. Each was refused with exit 2.
- **Other shapes of large input:** 12 million tied decision times (1 s), 15 million runs of two nodes
  (9 s), a million timers that outlive their polls (7 s), and 9,000 proposals among 10,000 nodes with
  `balance` (80 s, against 46 s with `random`).

### For the owner to decide
Neither gives a wrong answer, but each could surprise a user on a small machine.

6. **`stuff` makes a large sample much dearer than points 2 and 3 suggest.** Each lie is a quorum of
   messages, so doubling the sample nearly quadruples them.
   `run --nodes 1000 --sample 400 --liars 100 --start 1:0 --streak 3` took 2 s and 69 MB with
   `--tactic stubborn`, and 62 s and 371 MB with `--tactic stuff`, for the same 2,700 polls. A default study
   is 100 such runs. That's the tactic as it's described, but README.md's warning on work doesn't name it.
7. **README.md's memory figures are typical, and aren't upper bounds.** It gives about 2.5 GB for a case at
   the limit, which held for 5, 10 and 300 nodes. But `study --nodes 2 --sample 1 --streak 1 --runs 15000000`
   took 4.8 GB. It gives 250 to 500 bytes for each followed poll, which held for two proposals. With 26 it
   was about 800.
