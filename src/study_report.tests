import ./study { summary_of }

test "the report lists each disagreement and stall by its seed" {
  expect describe(1, 4, summary_of(["111", "1-1", "202", "1-0"])) == """
    4 runs, from seed 1.

    agreed  stalled  disagreed  undecided  mistaken  median     90%    last
         1        2          2     16.67%    16.67%  2.000s  3.000s  3.000s

    Disagreements:
      --seed 3: 1 decided A, 2 decided C
      --seed 4: 1 decided A, 1 decided B

    Stalls:
      --seed 2, 4

    """
}

test percentage {
  0, 1_000_000       => "0.00%"
  1, 1_000_000       => "<0.01%"
  1, 8               => "12.50%"
  999_999, 1_000_000 => ">99.99%"
  8, 8               => "100.00%"
}
