# Snowball

Can hundreds of computers agree without everyone talking to everyone? This program lets you test one
method of doing that, called Snowball. It runs the method on a simulated network that has delays, lost
messages and liars, and measures how long it takes and how often it goes wrong.

## How the method works

Each computer is a **node**. The nodes have to choose one of several **proposals**, which are called A, B
and so on, and each honest node starts out preferring one of them. A **liar** is a node that answers by a
tactic of its own, or not at all.

1. An honest node holds a **poll**. It asks a small random **sample** of the other nodes, its **peers**,
   which proposal they prefer.
2. A proposal wins the poll if it gets a **quorum** of the answers, which by default is 14 of 20. The poll
   fails if all of the answers come with no winner, or if its **timeout** passes first.
3. A node's **confidence** in a proposal is the number of its polls that the proposal has won. It switches
   to another proposal when it has strictly more confidence in that one.
4. A **streak** is a series of wins in a row for one proposal, and a failed poll resets it to zero. The node
   keeps polling until it has a full streak, which by default is 10, and then **decides** that proposal.
5. A node that has decided never changes its decision. It stops polling, and goes on answering with it.

A **run** simulates this once, until every honest node has decided or a time limit is reached. Its **seed**
is a number that chooses every random event, so the same options and seed always give the same run.

| The run | If |
|-|-|
| **agreed** | every honest node decided the same proposal |
| **disagreed** | two honest nodes decided different proposals |
| **stalled** | an honest node was still undecided at the time limit, though it might have decided later |
| was **misled** | an honest node decided a proposal that no honest node started with |

One run can both stall and disagree, and a misled run still agrees, stalls or disagrees.

## Study many runs

Build the program with `stet build`, which writes tmp/main. Its main command is `study`, which tries many
seeds and counts what happened. This study compares 0 and 15 liars among 300 nodes, with streaks of 3 and
10. Each of those four combinations is a **case**, and has a row.

    $ tmp/main study --runs 10 --vary liars=0,15 --vary streak=3,10
    10 runs of each case, from seed 1.

    liars  streak  agreed  stalled  disagreed  undecided  mistaken  median     90%    last
        0       3      10        0          0      0.00%     0.00%  1.612s  1.961s  2.329s
        0      10      10        0          0      0.00%     0.00%  2.501s  2.850s  3.146s
       15       3       8        0          2      0.00%     0.07%  2.451s  4.165s  5.095s
       15      10      10        0          0      0.00%     0.00%  3.392s  5.160s  6.669s

    Disagreements:
      --liars 15 --streak 3 --seed 1: 284 decided A, 1 decided B
      --liars 15 --streak 3 --seed 9: 284 decided A, 1 decided B

    Stalls: none

So with 15 liars and a streak of 3, two of the ten runs disagreed. With a streak of 10 none did, but the
nodes took longer to decide.

The columns `agreed`, `stalled` and `disagreed` count runs, while `undecided` and `mistaken` are shares of
all the honest nodes. The last three say when half, 90% and all of the nodes that did decide had done so.

If any case has a proposal that no honest node starts with, as `--start 1:0` does, liars may mislead a
run into deciding it. The study then has a column `misled`, which counts those runs, and a last list,
`Misled`, with their seeds.

A node is mistaken if it decided, and isn't in its run's largest group among those that decided a
proposal which some honest node started with. If there's no such group, every node that decided is
mistaken. So with `--start 1:1:0`, if 2 decide A, 7 B and 12 C, then 14 are mistaken.

Two more commands take a closer look at a single run: `run` reports on it, and `explain` goes through it
poll by poll. Every report exits with 0, even if it finds stalls or disagreements. Bad options exit with 2.

## Options

All three commands take these options. `tmp/main study --help` and `tmp/main explain --help` list them too.

| Option | Sets | By default |
|-|-|-|
| `--nodes` | how many nodes there are, including the liars | `300` |
| `--start` | each proposal's share of the honest nodes at the start, as in `60:40` or `1:1:1` | `1:1` |
| `--liars` | how many of the nodes lie | `0` |
| `--tactic` | how they lie, as the next table says | `flatter` |
| `--sample` | how many peers a poll asks | `20` |
| `--quorum` | how many matching answers win a poll, which has to be more than half of the sample | two thirds of the sample, rounded up |
| `--streak` | how many wins in a row decide | `10` |
| `--timeout` | how long a poll waits for answers | `250ms` |
| `--loss` | the chance that a message is lost, in percent | `0` |
| `--duplication` | the chance that a message arrives twice, in percent | `0` |
| `--min-delay`, `--max-delay` | the shortest and the longest time that a message takes | `10ms`, `100ms` |
| `--time-limit` | how much simulated time a run has | `30s` |
| `--restart` | the time of a power cut, as "Restart the nodes" describes | never |
| `--seed` | the run's seed, or a study's first | `1` |

| Tactic | A liar who is polled |
|-|-|
| `silent` | never answers |
| `random` | backs any proposal |
| `stubborn` | always backs the last proposal |
| `stuff` | does the same, but sends a quorum of copies, and answers the poll before as well |
| `flatter` | backs whatever the asker prefers |
| `balance` | backs the proposal that's in second place among the honest nodes |

When the shares don't divide the honest nodes evenly, the rounding favors the last proposal. Of 150 honest
nodes, `--start 1:1000` gives A none, but `--start 1000:1` gives B one.

`study` also takes `--runs`, which is the number of seeds for each case and is 100 by default, and
`--vary OPTION=VALUES`, which compares the values of any option above but `--seed`. `explain` also takes
`--every` and `--follow`, which are under "Explain a run".

An option that's repeated takes its last value, with two exceptions. Each `--vary` adds to the others, and
a second `--restart` is refused, even with the same time, since a run has one power cut at most. `--vary`
overrides the plain option of the same name, including a single `--restart`.

## Look at one run

To repeat one of a study's findings, give `run` the study's options, without `--runs` and `--vary`, and add
those from the finding's line. The same run happens again, and this time the nodes are named. A line under
`Stalls` or `Misled` may list several seeds, as in `--seed 1-3, 7`, so choose one of them. If the line has a
`--restart`, that replaces the study's own, so leave the study's out.

    $ tmp/main run --liars 15 --streak 3 --seed 9
    Seed 9: 285 honest nodes and 15 liars (flatter). Sample 20, quorum 14, streak 3.

    DISAGREED: honest nodes decided different proposals.
      decided A: 0-168, 170-284
      decided B: 169

    proposal  started  decided
    A             142      284
    B             143        1

    Decisions: first 0.903s, median 2.408s, 90% 2.608s, last 2.728s
    Polls:     4064 started, 14.3 per honest node
    Messages:  162560 sent, 0 lost, 0 duplicated
    Answers:   78068 counted, 3178 too late, 0 repeated

The verdict of a misled run ends with `MISLED`, and the nodes that decided each proposal that no honest
node started with. That goes by the `started` column, so a share that rounds down to no node is no start.

## Explain a run

To see how a finding came about, give the same options to `explain`. The study above found that seed 9
disagreed, and `run` named node 169, so follow that node. After `run`'s whole report come two more parts.

    $ tmp/main explain --liars 15 --streak 3 --seed 9 --every 1s --follow 169
    ...
    Over time:
      time  prefer A  prefer B  decided A  decided B  won  split  short
    1.000s       153       132          0          1  156   1293      0
    2.000s       200        85         10          1  359   1339      0
    2.728s       284         1        284          1  768    149      0
    Polls in all: 1283 won, 2781 split, 0 short, 0 open

    Node 169 started with B, and decided B at 0.903s.
    poll   ended   A   B  missing  from liars  result  streak  prefers  confidence
       1  0.176s  10  10        0           2   split       0        B         0:0
       2  0.359s   9  11        0           4   split       0        B         0:0
       3  0.528s   6  14        0           0   won B       1        B         0:1
       4  0.722s   6  14        0           2   won B       2        B         0:2
       5  0.903s   6  14        0           3   won B       3        B         0:3

Node 169 got a bare quorum three times in a row, twice with the liars' help, while the network was
still evenly divided. The others then drifted to A.

| Result | The poll |
|-|-|
| `won` | had a quorum for a proposal |
| `short` | timed out or was cut off by a restart, and its missing answers could have brought some proposal to the quorum |
| `split` | failed in any other way, even if it timed out |
| `open` | hadn't ended when the run did |

So stalls can be told apart. With `--loss 20` most polls are short, and with `--liars 30 --tactic balance`
most are split and none is short.

The first table has a row at each multiple of the step, and one at the run's end, which is its last
decision or else the time limit. A row counts the honest nodes at its time, and their polls that ended
since the row before. A node that has decided prefers its decision. `--every` sets the step. The default
is the shortest of 1ms, 2ms, 5ms, 10ms and so on that gives 20 rows at most.

A followed node has a row for each poll that it started, with its streak, preference and confidence after
that poll. Only counted answers are votes, and the rest of the sample is `missing`, even in a poll that
was won before they came. `--follow` takes a list of honest nodes, as a verdict prints them:
`--follow '0-2, 7'` or `--follow 0-2,7`. The default is the lowest id that decided each proposal, and the
lowest that's undecided.

## Restart the nodes

What does a power cut cost? `--restart TIME` restarts the honest nodes once, at that simulated time, in
`run`, `study` or `explain`. These runs are over long before 1m, so the last row has no restart.

    $ tmp/main study --runs 10 --vary restart=1s,2s,1m
    10 runs of each case, from seed 1.

    restart  agreed  stalled  disagreed  undecided  mistaken  median     90%    last
         1s      10        0          0      0.00%     0.00%  3.618s  4.043s  4.304s
         2s      10        0          0      0.00%     0.00%  4.197s  4.699s  5.049s
         1m      10        0          0      0.00%     0.00%  2.501s  2.850s  3.146s
    ...

A node's open poll fails, as if it had timed out. The node forgets its streak and its confidence, goes
back to the proposal that it started with, and starts a new poll at once. In `explain`, the row of the
poll that was cut off shows the node as the restart leaves it.

**A node that has already decided is left as it is,** since a node never changes its decision. It starts
no new poll, and goes on answering with that decision.

Nodes restart lowest id first, before anything else that's due at that time. Liars carry on, messages on
their way still arrive, and the clock, the counts and the numbers of the polls run on. A restart exactly at
the time limit happens, and one after the run's end doesn't. TIME has to be longer than zero.

## Limits

Options that are over a limit are refused before any run starts, even if only a study's last case is too
large. The program then exits with 2.

| This | Has to be |
|-|-|
| `--nodes` | 100,000 at most |
| nodes times runs, in each case of a study | 30,000,000 at most, which is 100,000 runs of 300 nodes |
| round times overlap, in a run or a case (see below) | 10,000,000 at most |
| `--every` | at least 1ms, and at least a ten-thousandth of `--time-limit` |
| `--follow` | 1,000 different nodes at most |

Split a longer study into several, with different values of `--seed`.

### Large and slow runs

Two rules apply to `run`, `explain` and every case of a `study`. They use these numbers:

| Number | Is | By default |
|-|-|-|
| round | `--nodes` times `--sample`. With `--tactic stuff`, add `--liars` times `--sample` times the quorum | 6,000 |
| overlap | the shorter of `--max-delay` and `--time-limit`, divided by `--timeout`, rounded up | 1 |
| length | `--time-limit` divided by the shorter of `--timeout` and twice `--max-delay`, rounded up | 150 |

**Round times overlap can be 10,000,000 at most.** That's about how many messages could be on their way at
once. If a run is refused for that, lower `--sample` or `--nodes`, or raise `--timeout`.

**If round times length is over 30,000,000, there's a warning,** as there is for `--nodes 10001` or
`--timeout 1ms`. It's printed once, on standard error, before any run starts. It doesn't change the report
or the exit status.

    warning: if a run stalls, it could take minutes or more. Lower --time-limit to shorten it.

Both rules are estimates, and neither is a promise about memory or time:
- A run at the limit typically takes about 1 GB, and about twice that with `--duplication 100`.
- A study has several runs in memory at once, one for each core. With four cores, a study at the limit
  takes over 3 GB. The warning goes by one run too, and a default study is 100 of them.
- `stuff` is dear with a large sample. Each lie is a quorum of messages, so doubling the sample nearly
  quadruples them.
- Neither rule counts timers, and each poll's timer is kept until it's due. So a stall with a very long
  `--timeout` and very short delays can still run out of memory. With `--sample 1`, `--timeout 1h` and
  delays of 1us, it takes about 8 GB for each simulated second. Lower `--timeout` or `--time-limit`.

### The memory of studies and explanations

A case at the limit on nodes times runs typically takes about 2.5 GB, and keeps 240 MB of decision times
until the study ends. Those aren't upper bounds. Each run has a cost of its own, so more runs of fewer nodes
take more: 15,000,000 runs of two nodes take nearly 5 GB. Memory also grows with the number of cases, and
with the messages of the runs under way.

`explain` simulates the run twice, so it takes twice as long as `run`. It also typically needs 250 to 500
bytes for each poll of a followed node. That grows with the number of proposals, to about 800 bytes with 26,
and it adds up to gigabytes in a stall with millions of very short polls.

## What's proved and what's tested

A proof covers every input, while a test only covers the inputs that it tries.

**The main rules are proved.** A peer counts at most once in a poll, answers to old polls never count, a
failed poll resets the streak, and a node never changes its decision. Every disagreement is reported, none
is made up, and explaining a run doesn't change its outcome.

**Much of the simulation is only tested.** That includes reading the options, the network's losses and
delays, the timing of timeouts and restarts, the fairness of the samples, and the numbers in the tables.

**Nothing proves that honest nodes agree.** Snowball doesn't promise that, and it's what you're measuring.
The proofs also don't rule out a crash, running out of memory or a run that never ends.

The sections below give the details. `stet prove` checks the proofs, and `stet test --scripts` runs the tests.

### The options

The proofs start once the options have been read. Reading them, making the cases of `--vary` and passing
each option to the code that uses it are only tested. Each option's range, including the limit on `--nodes`,
is checked as the program runs, before any run starts.

These are proved:
- `--liars`, `--sample`, `--quorum` and the delays are refused together just when they conflict with each
  other or with `--nodes`. The default quorum is two thirds of the sample, rounded up.
- No case is run whose nodes times runs are over 30,000,000, and that check refuses no smaller one. A
  study that's refused has run none of its cases.
- No run starts whose round times overlap is over 10,000,000, in any command, and that check finds no
  smaller one too large. A command that's refused has started no run.
- If a run's round times length is over 30,000,000, a warning is printed before it starts, and that check
  picks out no other run. There's one warning at most, and none with a refusal.
- The check on `--follow` passes only honest nodes, and 1,000 at most. The check on `--every` against the
  time limit refuses just a step below a ten-thousandth of it. No refusal comes after the run has started.

These are only tested:
- `explain` makes those two checks, and accepts every good list.
- A second `--restart` is refused, and other options take their last value.
- The refusals and the warning have the right words. The refusal for too many messages, and the warning,
  only come when their checks have found such a run.

### A node

These are proved, for any answers, timeouts and restarts in any order:
- A peer counts at most once in a poll, and only if it was asked. Its first answer to the open poll
  always counts.
- An answer to an old poll changes nothing.
- A poll is won just when a quorum of different peers backs one proposal. It fails if it times out,
  if a restart cuts it off, or if all have answered with no winner. A failed poll resets the streak to zero.
- A node decides just when one proposal has won a full streak of polls, and never changes its
  decision.

### A run

These are proved:
- Every honest node uses the same sample size, quorum and streak. A decision stands until the run ends,
  and the run is judged on each node's own decision, or its lack of one.
- As many nodes start with each proposal as the `started` column counts. If every proposal has at least
  one, the run isn't misled.
- A poll asks the right number of different peers, and never the asker. Each is sent one query, with what
  the asker prefers at that time, and the poll gets a timer of its own.
- An honest peer that's handed a query answers once, with what it prefers then. A liar answers in its
  own name, as the table of tactics says, with the run's quorum and the honest nodes' true numbers.
- Every query and answer is sent through the network, where it can be lost. One that arrives reaches its
  node unchanged, and a node gets answers in no other way.
- When an undecided node restarts, its open poll fails, it loses its streak and confidence, it goes back
  to the proposal that it started with, and it opens its next poll, all in no time. A decided node is
  unchanged.
- A run ends just when every honest node has decided, or no message, timer or restart is left within
  the time limit.

These are only tested:
- The network loses, copies and delays messages as it was set to, and events happen in order until the
  time limit.
- Every other node, honest or lying, has the same chance of being in a sample. A `random` liar backs each
  proposal equally often.
- A poll times out just when its own timer is due, and an undecided node always goes on to its next poll.
  So it isn't proved that a stall comes from the method, and not from a fault in the simulation.
- Each undecided node restarts once, on time and in order. Until then, the run is the one that it would be
  without `--restart`.
- The honest nodes start in the shares that were set, rounded as NOTES.md says.

That no answer comes from a peer that wasn't asked is checked as the program runs.

### The reports

These are proved:
- A run is judged to have disagreed just when two of its decisions differ, and to have agreed just
  when every honest node has the same one. `run` prints that verdict, and after a disagreement a line
  for each proposal that was decided.
- A run is judged to be misled just when an honest node decided a proposal that none started with.
  `run` then ends its verdict with `MISLED`, and a line for each such proposal.
- A run's mistaken nodes are counted by the rule under "Study many runs". They're never fewer than those
  that decided a proposal which no honest node started with. A study adds up those counts.
- A study sums up one run for each seed that was asked for, in each of its cases.
- A study's list of disagreements has a line for every run that disagreed, and for no other. The line has
  the case's options, the seed, and the true number of nodes that decided each proposal.
- A study finds just the seeds that stall, and just those that are misled. Its `Stalls` and `Misled` lists
  have a line for each case with such a seed, which gives the case's options.
- The `Misled` list is there just when a case has a proposal that no honest node starts with. No other
  study has a misled run.
- The whole report is printed. It depends on the options alone, and on no clock or other input.

These are only tested:
- A printed list of nodes or seeds, such as `0-2, 7`, has all of those that were found, and no others.
- The tables have the right columns and numbers, and the decision times are right.
- Proposals have the right names and order, options are quoted where they need it, and `MISLED` lists no
  other proposal.

### An explanation

These are proved:
- It begins with just what `run` prints for those options. The run that it explains has the very same
  outcome, whatever is followed and whatever the step.
- The polls in the table over time and the open ones add up to the polls that were started.
- A followed node has one row for each poll that it started, numbered in order. If it decided, its last
  rows are a full streak of wins for that proposal, and end at the time of its decision.
- The rule that calls a poll won, short or split is the one in the table of results.

These are only tested:
- It uses the step and the nodes that were asked for, or else the defaults.
- Each failed poll is shown as short or split by that rule.
- Each poll is counted in the right row and column of the table over time. That table's counts of nodes are
  right, and so are the other numbers in a node's rows.
- The table over time and the nodes' rows are printed as they were worked out.

### How it's tested

The tests compare whole runs with a plain model, src/model.tests, on generated networks with every tactic.
The model draws the same random numbers, and shares the code for samples and starting shares. Whole
explanations are compared with a plain version, src/explain_report.tests, which works from the model's log
of every poll.

The tests in src/commands/ run whole commands, with a file for each subject, and test/run.sh runs the built
program at its limits.
