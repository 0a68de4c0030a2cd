import ./study { summary_of }

test "the report lists each disagreement and stall by its seed" {
  case = CaseSummary {
    choices: [],
    can_be_misled: false,
    summary: summary_of(["111", "1-1", "202", "1-0"]),
  }

  expect describe(1, 4, [case]) == """
    4 runs, from seed 1.

    agreed  stalled  disagreed  undecided  mistaken  median     90%    last
         1        2          2     16.67%    16.67%  2.000s  3.000s  3.000s

    Disagreements:
      --seed 3: 1 decided A, 2 decided C
      --seed 4: 1 decided A, 1 decided B

    Stalls:
      --seed 2, 4

    """
}

test "each case has a row, and its findings say which case they're from" {
  cases = [("0", "01"), ("90", "--"), ("5", "21")].map(((value, nodes)) => {
    CaseSummary {
      choices: [Choice { name: "loss", value }],
      can_be_misled: false,
      summary: summary_of([nodes]),
    }
  })

  expect describe(1, 1, cases) == """
    1 run of each case, from seed 1.

    loss  agreed  stalled  disagreed  undecided  mistaken  median     90%    last
       0       0        0          1      0.00%    50.00%  1.500s  1.900s  2.000s
      90       0        1          0    100.00%     0.00%       -       -       -
       5       0        0          1      0.00%    50.00%  1.500s  1.900s  2.000s

    Disagreements:
      --loss 0 --seed 1: 1 decided A, 1 decided B
      --loss 5 --seed 1: 1 decided B, 1 decided C

    Stalls:
      --loss 90 --seed 1

    """
}

fn options_with(name: Str, value: Str) -> Text { options_for([Choice { name, value }]) }

// A finding's options are meant to be pasted into a shell.
test options_with {
  "start", "60:40"    => "--start 60:40 "
  "loss", "2.5"       => "--loss 2.5 "
  "timeout", "1m 30s" => "--timeout '1m 30s' "
}

test percentage {
  0, 1_000_000       => "0.00%"
  1, 1_000_000       => "<0.01%"
  1, 8               => "12.50%"
  999_999, 1_000_000 => ">99.99%"
  8, 8               => "100.00%"
}

test "a long list of findings is printed in full, for each case" {
  runs = List.filled_by(600, index => ["01", "1-", "11"][index % 3])
  cases = ["0", "5"].map(value => {
    CaseSummary {
      choices: [Choice { name: "loss", value }],
      can_be_misled: false,
      summary: summary_of(runs),
    }
  })

  var disagreements = "", stalls = ""
  for loss in [0, 5] {
    for seed in 1..=600 by 3 {
      disagreements.add("  --loss {loss} --seed {seed}: 1 decided A, 1 decided B\n")
    }

    seeds = List.filled_by(200, index => "{3 * index + 2}").join(", ")
    stalls.add("  --loss {loss} --seed {seeds}\n")
  }

  expect describe(1, 600, cases) == """
    600 runs of each case, from seed 1.

    loss  agreed  stalled  disagreed  undecided  mistaken  median     90%    last
       0     200      200        200     16.67%    16.67%  1.000s  2.000s  2.000s
       5     200      200        200     16.67%    16.67%  1.000s  2.000s  2.000s

    Disagreements:
    {disagreements}
    Stalls:
    {stalls}
    """
}
