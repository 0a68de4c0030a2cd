// What --help prints.
import server/scenarios
import ../main { report_from }

with scenarios

test "the help gives the defaults" {
  expect report_from("study --help").contains("(1:1 by default)")
}

test "each command's help has --restart" {
  command = each("run", "study", "explain")
  expect report_from("{command} --help").contains("--restart TIME")
}
