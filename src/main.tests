// Helpers for the tests in commands/, which has a file for each subject. They're here because only
// this file can reach main.
import server/scenarios { CommandResult, run_command }

// Runs the real main on a simulated machine, with these arguments.
pub fn snowball(arguments: Str) -> CommandResult {
  var finished: CommandResult? = none
  scenarios.run(main, autostart: false, () => { finished = run_command(arguments) })
  finished else panic("the scene runs to its end")
}

// What a command prints. It has to succeed, with no warning.
pub fn report_from(arguments: Str) -> Text {
  finished = snowball(arguments)
  expect finished.exit_code == 0 and finished.stderr == ""
  finished.stdout
}

// Why a command is refused. It has to exit with 2, and print nothing but that one line.
pub fn refusal_from(arguments: Str) -> Text {
  finished = snowball(arguments)
  reason = finished.stderr.trim_prefix("snowball: ").trim_suffix(" (see --help)\n")
  expect finished == CommandResult { exit_code: 2, stderr: "snowball: {reason} (see --help)\n" }
  expect reason.lines().size == 1
  reason
}

// This starts no run, so it's safe to try on options that would use up the machine.
pub fn is_accepted(line: Str) -> Bool {
  words = line.words().list()
  command = cli.parse<Command>("snowball", words) catch e { panic("{e}") }
  _ = job_for(command, words.map(word => "{word}")) catch _ { return false }
  true
}

// The cells under one heading of a study's table, from top to bottom.
pub fn column(report: Str, heading: Str) -> List<Text> {
  table_lines = report.split_text("\n\n").list()[1].lines()
  at = table_lines[0].words().list().find(heading) else panic("there's no such column")
  table_lines[1..].map(line => "{line.words().list()[at]}")
}

// Four nodes each poll the other three, twice, and each poll takes 20ms.
pub const tiny = "--nodes 4 --sample 3 --quorum 3 --streak 2 --start 0:1 --max-delay 10ms"
