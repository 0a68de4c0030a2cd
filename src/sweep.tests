import ./options { options_from }

test "with nothing varied, there's one case" {
  base = options_from("--liars 5")
  expect cases(base, []) == [Case { choices: [], setup: base.setup() }]
}

test "every combination is a case, and the default quorum follows the sample" {
  found = cases(options_from(""), [("sample", "9,30"), ("liars", "0,10")])
  expect found.map(case => (case.setup.rules.quorum, case.setup.liar_count))
    == [(6, 0), (6, 10), (20, 0), (20, 10)]
  expect found[1].choices
    == [Choice { name: "sample", value: "9" }, Choice { name: "liars", value: "10" }]
}

test "a large sweep leaves out no combination, and keeps the options that it doesn't vary" {
  values = "0,1,2,3,4,5"
  variations: List<(Text, Text)> = [("liars", values), ("loss", values), ("duplication", values)]
  found = cases(options_from("--liars 9 --loss 9 --streak 4"), variations)
  expect found.size == 6 * 6 * 6
  for at, case in found {
    typed = "--liars {at / 36} --loss {at / 6 % 6} --duplication {at % 6}"
    expect case.choices.map(choice => "--{choice.name} {choice.value}").join(" ") == typed
    expect case.setup == options_from("--streak 4 {typed}").setup()
  }
}

test "varying an option is the same as giving it" {
  knob = each(Knob.all)
  name = knob.name.replace("_", "-")
  value = match knob {
    :nodes => "99"
    :tactic => "silent"
    :start => "1:2:3"
    :timeout | :min_delay | :max_delay | :time_limit | :restart => "17ms"
    else => "17"
  }

  expect cases(options_from(""), [(name, value)])[0].setup
    == options_from("--{name} {value}").setup()
}

test "one bad case refuses the whole study" {
  base = options_from("")
  expect cases(base, [("seed", "1,2")]) fails Conflict.cannot_vary
  expect cases(base, [("loss", "1"), ("loss", "2")]) fails Conflict.varied_twice
  expect cases(base, [("liars", "1,300")]) fails Conflict.no_honest_node
  expect cases(base, [("loss", each("1,101", "1,", ""))]) fails cli.Error { .. }
}
