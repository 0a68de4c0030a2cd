// What `explain` prints. explain_report.tests compares many more with a plain version.
import server/scenarios
import ../main { report_from, snowball, tiny }

with scenarios

test "explain shows how a node came to disagree" {
  options = "--liars 15 --streak 3 --seed 9"
  expect report_from("explain {options}") == """
    Seed 9: 285 honest nodes and 15 liars (flatter). Sample 20, quorum 14, streak 3.

    DISAGREED: honest nodes decided different proposals.
      decided A: 0-168, 170-284
      decided B: 169

    proposal  started  decided
    A             142      284
    B             143        1

    Decisions: first 0.903s, median 2.408s, 90% 2.608s, last 2.728s
    Polls:     4064 started, 14.3 per honest node
    Messages:  162560 sent, 0 lost, 0 duplicated
    Answers:   78068 counted, 3178 too late, 0 repeated

    Over time:
      time  prefer A  prefer B  decided A  decided B  won  split  short
    0.200s       143       142          0          0   33    252      0
    0.400s       143       142          0          0   23    262      0
    0.600s       147       138          0          0   29    256      0
    0.800s       148       137          0          0   25    264      0
    1.000s       153       132          0          1   46    259      0
    1.200s       154       131          0          1   40    295      0
    1.400s       161       124          0          1   53    311      0
    1.600s       171       114          1          1   72    289      0
    1.800s       180       105          3          1   82    240      0
    2.000s       200        85         10          1  112    204      0
    2.200s       232        53         35          1  210    118      0
    2.400s       267        18        133          1  333     31      0
    2.600s       283         2        251          1  191      0      0
    2.728s       284         1        284          1   34      0      0
    Polls in all: 1283 won, 2781 split, 0 short, 0 open

    Node 0 started with A, and decided A at 2.491s.
    poll   ended   A   B  missing  from liars  result  streak  prefers  confidence
       1  0.165s  12   8        0           2   split       0        A         0:0
       2  0.358s  10  10        0           1   split       0        A         0:0
       3  0.517s  12   8        0           0   split       0        A         0:0
       4  0.693s  12   8        0           2   split       0        A         0:0
       5  0.863s  11   9        0           2   split       0        A         0:0
       6  1.031s  12   8        0           3   split       0        A         0:0
       7  1.212s  14   6        0           0   won A       1        A         1:0
       8  1.401s   9  11        0           0   split       0        A         1:0
       9  1.581s  11   9        0           1   split       0        A         1:0
      10  1.759s  11   9        0           0   split       0        A         1:0
      11  1.906s  14   6        0           3   won A       1        A         2:0
      12  2.082s  13   7        0           2   split       0        A         2:0
      13  2.224s  14   5        1           0   won A       1        A         3:0
      14  2.367s  14   2        4           1   won A       2        A         4:0
      15  2.491s  14   0        6           1   won A       3        A         5:0

    Node 169 started with B, and decided B at 0.903s.
    poll   ended   A   B  missing  from liars  result  streak  prefers  confidence
       1  0.176s  10  10        0           2   split       0        B         0:0
       2  0.359s   9  11        0           4   split       0        B         0:0
       3  0.528s   6  14        0           0   won B       1        B         0:1
       4  0.722s   6  14        0           2   won B       2        B         0:2
       5  0.903s   6  14        0           3   won B       3        B         0:3

    """
}

test "a row of an explanation includes what happens at exactly its time" {
  options = "--nodes 5 --liars 1 --tactic silent --start 3:1 --sample 4 --quorum 3 --streak 2 "
    + "--min-delay 10ms --max-delay 10ms --timeout 30ms --time-limit 60ms --seed 1 "
    + "--every 20ms"
  expect report_from("explain {options}") == """
    Seed 1: 4 honest nodes and 1 liar (silent). Sample 4, quorum 3, streak 2.

    STALLED: not every honest node decided within the time limit.
      undecided: 0-2

    proposal  started  decided
    A               3        1
    B               1        0
    none                     3

    Decisions: first 0.0400s, median 0.0400s, 90% 0.0400s, last 0.0400s
    Polls:     11 started, 2.8 per honest node
    Messages:  77 sent, 0 lost, 0 duplicated
    Answers:   24 counted, 0 too late, 0 repeated

    Over time:
       time  prefer A  prefer B  decided A  decided B  won  split  short
    0.0200s         4         0          0          0    1      0      0
    0.0400s         4         0          1          0    1      0      3
    0.0600s         4         0          1          0    3      0      0
    Polls in all: 5 won, 0 split, 3 short, 3 open

    Node 0 started with A, and is undecided.
    poll    ended  A  B  missing  from liars  result  streak  prefers  confidence
       1  0.0300s  2  1        1           0   short       0        A         0:0
       2  0.0500s  3  0        1           0   won A       1        A         1:0
       3        -  0  0        4           0    open       1        A         1:0

    Node 3 started with B, and decided A at 0.0400s.
    poll    ended  A  B  missing  from liars  result  streak  prefers  confidence
       1  0.0200s  3  0        1           0   won A       1        A         1:0
       2  0.0400s  3  0        1           0   won A       2        A         2:0

    """
}

// The run ends at 40ms. The default step goes by that, and not by the time limit.
test "the shortest and the longest steps are accepted" {
  (options, row_count) = each(
    ("--every 3ms", 14),
    ("--every 1ms --time-limit 10s", 40),
    ("--every {1 << 60}us", 1),
    ("--time-limit 1000h", 20),
  )
  printed = snowball("explain {tiny} {options}").stdout
  expect printed.lines().count(line => line.trim().starts_with("0.0")) == row_count
}

test "explain follows the first node of each camp, and the first that's undecided" {
  options = "--nodes 20 --liars 12 --tactic random --start 1:0:0 --sample 3 --quorum 2 "
    + "--streak 2 --time-limit 400ms --seed 16"
  expect report_from("explain {options}") == """
    Seed 16: 8 honest nodes and 12 liars (random). Sample 3, quorum 2, streak 2.

    DISAGREED: honest nodes decided different proposals.
      decided A: 3
      decided B: 2
      decided C: 1
    STALLED: not every honest node decided within the time limit.
      undecided: 0, 4-7
    MISLED: honest nodes decided a proposal that no honest node started with.
      decided B: 2
      decided C: 1

    proposal  started  decided
    A               8        1
    B               0        1
    C               0        1
    none                     5

    Decisions: first 0.171s, median 0.217s, 90% 0.350s, last 0.384s
    Polls:     23 started, 2.9 per honest node
    Messages:  132 sent, 0 lost, 0 duplicated
    Answers:   51 counted, 6 too late, 0 repeated

    Over time:
       time  prefer A  prefer B  prefer C  decided A  decided B  decided C  won  split  short
    0.0200s         8         0         0          0          0          0    0      0      0
    0.0400s         8         0         0          0          0          0    0      0      0
    0.0600s         8         0         0          0          0          0    0      0      0
    0.0800s         8         0         0          0          0          0    0      0      0
     0.100s         8         0         0          0          0          0    0      0      0
     0.120s         8         0         0          0          0          0    2      0      0
     0.140s         7         0         1          0          0          0    2      0      0
     0.160s         7         0         1          0          0          0    1      1      0
     0.180s         6         0         2          1          0          0    3      0      0
     0.200s         6         0         2          1          0          0    0      0      0
     0.220s         6         0         2          1          0          1    1      0      0
     0.240s         6         0         2          1          0          1    0      0      0
     0.260s         6         0         2          1          0          1    0      0      0
     0.280s         6         0         2          1          0          1    1      1      0
     0.300s         6         0         2          1          0          1    1      0      0
     0.320s         6         0         2          1          0          1    1      1      0
     0.340s         6         0         2          1          0          1    1      0      0
     0.360s         6         0         2          1          0          1    0      0      0
     0.380s         6         0         2          1          0          1    1      0      0
     0.400s         5         1         2          1          1          1    1      0      0
    Polls in all: 15 won, 3 split, 0 short, 5 open

    Node 0 started with A, and is undecided.
    poll   ended  A  B  C  missing  from liars  result  streak  prefers  confidence
       1  0.124s  2  0  0        1           0   won A       1        A       1:0:0
       2  0.306s  1  1  1        0           2   split       0        A       1:0:0
       3       -  0  0  1        2           1    open       0        A       1:0:0

    Node 1 started with A, and decided C at 0.217s.
    poll   ended  A  B  C  missing  from liars  result  streak  prefers  confidence
       1  0.139s  1  0  2        0           3   won C       1        C       0:0:1
       2  0.217s  0  0  2        1           2   won C       2        C       0:0:2

    Node 2 started with A, and decided B at 0.384s.
    poll   ended  A  B  C  missing  from liars  result  streak  prefers  confidence
       1  0.150s  2  0  1        0           1   won A       1        A       1:0:0
       2  0.285s  0  2  1        0           3   won B       1        A       1:1:0
       3  0.384s  1  2  0        0           2   won B       2        B       1:2:0

    Node 3 started with A, and decided A at 0.171s.
    poll   ended  A  B  C  missing  from liars  result  streak  prefers  confidence
       1  0.104s  2  0  1        0           2   won A       1        A       1:0:0
       2  0.171s  2  0  0        1           0   won A       2        A       2:0:0

    """
}

test "followed nodes are shown once each, lowest first, with their open polls" {
  options = "--nodes 12 --sample 5 --loss 15 --time-limit 1100ms --seed 1 --every 500ms "
    + "--follow '3, 0-1,1'"
  expect report_from("explain {options}") == """
    Seed 1: 12 honest nodes and 0 liars. Sample 5, quorum 4, streak 10.

    STALLED: not every honest node decided within the time limit.
      undecided: 0-11

    proposal  started  decided
    A               6        0
    B               6        0
    none                    12

    Decisions: none
    Polls:     67 started, 5.6 per honest node
    Messages:  601 sent, 79 lost, 0 duplicated
    Answers:   229 counted, 3 too late, 0 repeated

    Over time:
      time  prefer A  prefer B  decided A  decided B  won  split  short
    0.500s         7         5          0          0    1      7     16
    1.000s        12         0          0          0   10      8      7
    1.100s        12         0          0          0    3      2      1
    Polls in all: 14 won, 17 split, 24 short, 12 open

    Node 0 started with A, and is undecided.
    poll   ended  A  B  missing  from liars  result  streak  prefers  confidence
       1  0.250s  2  2        1           0   split       0        A         0:0
       2  0.500s  1  2        2           0   short       0        A         0:0
       3  0.613s  2  3        0           0   split       0        A         0:0
       4  0.863s  3  1        1           0   short       0        A         0:0
       5  1.002s  3  2        0           0   split       0        A         0:0
       6       -  3  0        2           0    open       0        A         0:0

    Node 1 started with A, and is undecided.
    poll   ended  A  B  missing  from liars  result  streak  prefers  confidence
       1  0.250s  2  2        1           0   split       0        A         0:0
       2  0.500s  0  3        2           0   short       0        A         0:0
       3  0.664s  3  2        0           0   split       0        A         0:0
       4  0.767s  4  0        1           0   won A       1        A         1:0
       5  0.858s  4  0        1           0   won A       2        A         2:0
       6       -  3  0        2           0    open       2        A         2:0

    Node 3 started with A, and is undecided.
    poll   ended  A  B  missing  from liars  result  streak  prefers  confidence
       1  0.250s  0  2        3           0   short       0        A         0:0
       2  0.500s  0  3        2           0   short       0        A         0:0
       3  0.651s  3  2        0           0   split       0        A         0:0
       4  0.780s  4  0        1           0   won A       1        A         1:0
       5  1.030s  3  1        1           0   short       0        A         1:0
       6       -  2  0        3           0    open       0        A         1:0

    """
}

test "1,000 different nodes can be followed, up to the last honest one" {
  options = "--nodes 1002 --liars 1 --sample 1 --streak 1 --follow 400-1000,1-600,1000"
  headings = report_from("explain {options}").lines().filter(line => line.starts_with("Node"))
  expect headings.map(line => line.words().get(1)?.to_int() else 0)
    == List.filled_by(1000, at => at + 1)
}

test "an explanation counts a liar's copies as one vote" {
  options = "--nodes 12 --liars 5 --tactic stuff --start 1:0 --sample 5 --quorum 3 --streak 2 "
    + "--duplication 50 --seed 2 --every 250ms --follow 6"
  expect report_from("explain {options}") == """
    Seed 2: 7 honest nodes and 5 liars (stuff). Sample 5, quorum 3, streak 2.

    AGREED: every honest node decided the same proposal.
    MISLED: honest nodes decided a proposal that no honest node started with.
      decided B: 0-6

    proposal  started  decided
    A               7        0
    B               0        7

    Decisions: first 0.173s, median 0.255s, 90% 0.387s, last 0.408s
    Polls:     21 started, 3.0 per honest node
    Messages:  476 sent, 0 lost, 234 duplicated
    Answers:   77 counted, 361 too late, 84 repeated

    Over time:
      time  prefer A  prefer B  decided A  decided B  won  split  short
    0.250s         2         5          0          3   14      0      0
    0.408s         0         7          0          7    7      0      0
    Polls in all: 21 won, 0 split, 0 short, 0 open

    Node 6 started with A, and decided B at 0.210s.
    poll    ended  A  B  missing  from liars  result  streak  prefers  confidence
       1  0.0922s  3  1        1           1   won A       1        A         1:0
       2   0.158s  0  3        2           2   won B       1        A         1:1
       3   0.210s  0  3        2           2   won B       2        B         1:2

    """
}

test "a node may decide a proposal in which it has less confidence" {
  options = "--nodes 10 --liars 3 --tactic random --sample 3 --quorum 2 --streak 2 --loss 10 "
    + "--seed 126 --every 1m --follow 5"
  expect report_from("explain {options}") == """
    Seed 126: 7 honest nodes and 3 liars (random). Sample 3, quorum 2, streak 2.

    DISAGREED: honest nodes decided different proposals.
      decided A: 6
      decided B: 0-5

    proposal  started  decided
    A               3        1
    B               4        6

    Decisions: first 0.443s, median 1.140s, 90% 2.227s, last 2.572s
    Polls:     57 started, 8.1 per honest node
    Messages:  326 sent, 30 lost, 0 duplicated
    Answers:   128 counted, 12 too late, 0 repeated

    Over time:
      time  prefer A  prefer B  decided A  decided B  won  split  short
    2.572s         1         6          1          6   42      0     15
    Polls in all: 42 won, 0 split, 15 short, 0 open

    Node 5 started with B, and decided B at 1.140s.
    poll   ended  A  B  missing  from liars  result  streak  prefers  confidence
       1  0.123s  2  0        1           0   won A       1        A         1:0
       2  0.373s  1  1        1           1   short       0        A         1:0
       3  0.497s  2  1        0           2   won A       1        A         2:0
       4  0.747s  1  1        1           1   short       0        A         2:0
       5  0.866s  2  0        1           0   won A       1        A         3:0
       6  1.006s  0  2        1           1   won B       1        A         3:1
       7  1.140s  0  2        1           0   won B       2        B         3:2

    """
}
