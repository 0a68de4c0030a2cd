// What --restart does, in each command.
import server/scenarios
import ../main { report_from, snowball, tiny }

with scenarios

test "a restart cuts off each node's poll, and its row shows the node as it's left" {
  options = "--nodes 5 --start 3:2 --sample 4 --quorum 3 --streak 3 --min-delay 10ms "
    + "--max-delay 10ms --restart 50ms --every 25ms --follow 0,4"
  expect report_from("explain {options}") == """
    Seed 1: 5 honest nodes and 0 liars. Sample 4, quorum 3, streak 3.

    AGREED: every honest node decided the same proposal.

    proposal  started  decided
    A               3        5
    B               2        0

    Decisions: first 0.110s, median 0.130s, 90% 0.130s, last 0.130s
    Polls:     33 started, 6.6 per honest node
    Messages:  264 sent, 0 lost, 0 duplicated
    Answers:   90 counted, 41 too late, 0 repeated

    Over time:
       time  prefer A  prefer B  decided A  decided B  won  split  short
    0.0250s         5         0          0          0    2      3      0
    0.0500s         3         2          0          0    5      0      5
    0.0750s         5         0          0          0    2      3      0
     0.100s         5         0          0          0    5      0      0
     0.125s         5         0          2          0    5      0      0
     0.130s         5         0          5          0    3      0      0
    Polls in all: 22 won, 6 split, 5 short, 0 open

    Node 0 started with A, and decided A at 0.130s.
    poll    ended  A  B  missing  from liars  result  streak  prefers  confidence
       1  0.0200s  2  2        0           0   split       0        A         0:0
       2  0.0400s  3  0        1           0   won A       1        A         1:0
       3  0.0500s  0  0        4           0   short       0        A         0:0
       4  0.0700s  2  2        0           0   split       0        A         0:0
       5  0.0900s  3  0        1           0   won A       1        A         1:0
       6   0.110s  3  0        1           0   won A       2        A         2:0
       7   0.130s  3  0        1           0   won A       3        A         3:0

    Node 4 started with B, and decided A at 0.110s.
    poll    ended  A  B  missing  from liars  result  streak  prefers  confidence
       1  0.0200s  3  0        1           0   won A       1        A         1:0
       2  0.0400s  3  0        1           0   won A       2        A         2:0
       3  0.0500s  0  0        4           0   short       0        B         0:0
       4  0.0700s  3  0        1           0   won A       1        A         1:0
       5  0.0900s  3  0        1           0   won A       2        A         2:0
       6   0.110s  3  0        1           0   won A       3        A         3:0

    """
}

test "a restart comes before the answers that are due at the same time" {
  options = "--nodes 5 --start 3:2 --sample 4 --quorum 3 --streak 3 --min-delay 10ms "
    + "--max-delay 10ms --restart 60ms"
  expect report_from("run {options}") == """
    Seed 1: 5 honest nodes and 0 liars. Sample 4, quorum 3, streak 3.

    AGREED: every honest node decided the same proposal.

    proposal  started  decided
    A               3        5
    B               2        0

    Decisions: first 0.120s, median 0.140s, 90% 0.140s, last 0.140s
    Polls:     33 started, 6.6 per honest node
    Messages:  264 sent, 0 lost, 0 duplicated
    Answers:   90 counted, 41 too late, 0 repeated

    """
}

test "a restart at the time limit still happens, and its polls are short or split" {
  options = "--nodes 5 --liars 1 --tactic silent --start 3:1 --sample 4 --quorum 4 "
    + "--min-delay 10ms --max-delay 10ms --timeout 30ms --time-limit 55ms --restart 55ms "
    + "--every 30ms --follow 0,3"
  expect report_from("explain {options}") == """
    Seed 1: 4 honest nodes and 1 liar (silent). Sample 4, quorum 4, streak 10.

    STALLED: not every honest node decided within the time limit.
      undecided: 0-3

    proposal  started  decided
    A               3        0
    B               1        0
    none                     4

    Decisions: none
    Polls:     12 started, 3.0 per honest node
    Messages:  72 sent, 0 lost, 0 duplicated
    Answers:   24 counted, 0 too late, 0 repeated

    Over time:
       time  prefer A  prefer B  decided A  decided B  won  split  short
    0.0300s         3         1          0          0    0      3      1
    0.0550s         3         1          0          0    0      3      1
    Polls in all: 0 won, 6 split, 2 short, 4 open

    Node 0 started with A, and is undecided.
    poll    ended  A  B  missing  from liars  result  streak  prefers  confidence
       1  0.0300s  2  1        1           0   split       0        A         0:0
       2  0.0550s  2  1        1           0   split       0        A         0:0
       3        -  0  0        4           0    open       0        A         0:0

    Node 3 started with B, and is undecided.
    poll    ended  A  B  missing  from liars  result  streak  prefers  confidence
       1  0.0300s  3  0        1           0   short       0        B         0:0
       2  0.0550s  3  0        1           0   short       0        B         0:0
       3        -  0  0        4           0    open       0        B         0:0

    """
}

test "a restart after the run's end changes nothing, however late it is" {
  command = "{each("run", "study", "explain")} {tiny}"
  time = each("40001us", "1h", "{1 << 60}us")
  late = snowball("{command} --restart {time}")
  expect late.exit_code == 0 and late == snowball(command)
}

test "a restart can stop one disagreement and lead to another" {
  options = "--liars 15 --streak 3 --seed 9 --restart 900ms --every 900ms --follow 169"
  expect report_from("explain {options}") == """
    Seed 9: 285 honest nodes and 15 liars (flatter). Sample 20, quorum 14, streak 3.

    DISAGREED: honest nodes decided different proposals.
      decided A: 0-216, 218-249, 251-284
      decided B: 217, 250

    proposal  started  decided
    A             142      283
    B             143        2

    Decisions: first 1.600s, median 3.473s, 90% 3.704s, last 3.856s
    Polls:     5982 started, 21.0 per honest node
    Messages:  239280 sent, 0 lost, 0 duplicated
    Answers:   111649 counted, 7978 too late, 0 repeated

    Over time:
      time  prefer A  prefer B  decided A  decided B  won  split  short
    0.900s       142       143          0          0  145   1266    252
    1.800s       149       136          0          2  157   1229      0
    2.700s       172       113          1          2  214   1220      0
    3.600s       277         8        209          2  863    540      0
    3.856s       283         2        283          2   96      0      0
    Polls in all: 1475 won, 4255 split, 252 short, 0 open

    Node 169 started with B, and decided A at 3.409s.
    poll   ended   A   B  missing  from liars  result  streak  prefers  confidence
       1  0.176s  10  10        0           2   split       0        B         0:0
       2  0.359s   9  11        0           4   split       0        B         0:0
       3  0.528s   6  14        0           0   won B       1        B         0:1
       4  0.722s   6  14        0           2   won B       2        B         0:2
       5  0.900s   6  13        1           3   short       0        B         0:0
       6  1.058s  13   7        0           1   split       0        B         0:0
       7  1.240s   8  12        0           0   split       0        B         0:0
       8  1.418s   7  13        0           0   split       0        B         0:0
       9  1.586s  13   7        0           1   split       0        B         0:0
      10  1.761s   8  12        0           1   split       0        B         0:0
      11  1.941s   5  14        1           1   won B       1        B         0:1
      12  2.094s   8  12        0           2   split       0        B         0:1
      13  2.267s  12   8        0           0   split       0        B         0:1
      14  2.444s  11   9        0           1   split       0        B         0:1
      15  2.629s  10  10        0           2   split       0        B         0:1
      16  2.805s   7  13        0           1   split       0        B         0:1
      17  2.951s  11   9        0           0   split       0        B         0:1
      18  3.096s  14   3        3           0   won A       1        B         1:1
      19  3.272s  14   5        1           0   won A       2        A         2:1
      20  3.409s  14   1        5           0   won A       3        A         3:1

    """
}

// A restart doesn't hide this disagreement. Node 169 decides B at 0.903s, before any other node has
// decided, and its rows are those that explain.tests has for the run without a restart.
test "a node that decided before the restart keeps its decision and its rows" {
  options = "--liars 15 --streak 3 --seed 9 --restart 1s --every 1s --follow 169"
  expect report_from("explain {options}") == """
    Seed 9: 285 honest nodes and 15 liars (flatter). Sample 20, quorum 14, streak 3.

    DISAGREED: honest nodes decided different proposals.
      decided A: 6
      decided B: 0-5, 7-284

    proposal  started  decided
    A             142        1
    B             143      284

    Decisions: first 0.903s, median 2.996s, 90% 3.170s, last 3.370s
    Polls:     5092 started, 17.9 per honest node
    Messages:  203680 sent, 0 lost, 0 duplicated
    Answers:   95964 counted, 5866 too late, 0 repeated

    Over time:
      time  prefer A  prefer B  decided A  decided B  won  split  short
    1.000s       142       143          0          1  156   1353    224
    2.000s       126       159          1          2  184   1265      0
    3.000s        10       275          1        144  814    888      0
    3.370s         1       284          1        284  208      0      0
    Polls in all: 1362 won, 3506 split, 224 short, 0 open

    Node 169 started with B, and decided B at 0.903s.
    poll   ended   A   B  missing  from liars  result  streak  prefers  confidence
       1  0.176s  10  10        0           2   split       0        B         0:0
       2  0.359s   9  11        0           4   split       0        B         0:0
       3  0.528s   6  14        0           0   won B       1        B         0:1
       4  0.722s   6  14        0           2   won B       2        B         0:2
       5  0.903s   6  14        0           3   won B       3        B         0:3

    """
}

test "study compares restart times, even one after the run's end" {
  options = "--nodes 40 --liars 6 --sample 8 --streak 4 --runs 5 --vary restart=200ms,400ms,1m"
  expect report_from("study {options}") == """
    5 runs of each case, from seed 1.

    restart  agreed  stalled  disagreed  undecided  mistaken  median     90%    last
      200ms       4        0          1      0.00%     0.59%  2.286s  3.479s  4.148s
      400ms       5        0          0      0.00%     0.00%  2.363s  3.372s  4.037s
         1m       5        0          0      0.00%     0.00%  2.558s  3.806s  4.809s

    Disagreements:
      --restart 200ms --seed 2: 33 decided A, 1 decided B

    Stalls: none

    """
}

test "a varied restart overrides a plain one" {
  study = "study --nodes 40 --liars 6 --sample 8 --streak 4 --runs 5"
  expect report_from("{study} --restart 400ms --vary restart=200ms,1m") == """
    5 runs of each case, from seed 1.

    restart  agreed  stalled  disagreed  undecided  mistaken  median     90%    last
      200ms       4        0          1      0.00%     0.59%  2.286s  3.479s  4.148s
         1m       5        0          0      0.00%     0.00%  2.558s  3.806s  4.809s

    Disagreements:
      --restart 200ms --seed 2: 33 decided A, 1 decided B

    Stalls: none

    """
}
