// The report that explains a run.
import unicode
import ./account { Account }
import ./run_report
import ./simulation { Setup }
import ./wording { proposal_name, time_text }

pub fn describe(setup: Setup, account: Account) -> Text {
  claim result.starts_with(run_report.describe(setup, account.outcome))

  names = List.filled_by(setup.shares.size, proposal => proposal_name(proposal))
  "{run_report.describe(setup, account.outcome)}\n{over_time(account, names)}"
}

fn over_time(account: Account, names: [Text]) -> Text {
  var header: List<Text> = ["time"]
  header += names.map(name => "prefer {name}") + names.map(name => "decided {name}")
  header += ["won", "split", "short"]

  rows = account.timeline.rows.map(row => {
    polls = row.polls
    [time_text(row.time)]
      + numbers(row.preferring + row.decided + [polls.won, polls.split, polls.short])
  })

  all = account.timeline.totals()
  "Over time:\n{aligned(header, rows)}"
    + "Polls in all: {all.won} won, {all.split} split, {all.short} short, {account.open_count} open\n"
}

fn numbers(counts: [Int]) -> List<Text> { counts.map(count => "{count}") }

fn aligned(header: List<Text>, rows: [List<Text>]) -> Text {
  unicode.format_table([header] + rows, List.filled(header.size, unicode.Align.right))
}
