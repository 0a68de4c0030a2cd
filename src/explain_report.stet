// The report that explains a run.
import ./account { Account, Entry }
import ./outcome { Fate }
import ./poll { NodeId }
import ./run_report
import ./setup { Setup }
import ./wording { proposal_name, right_aligned, time_text }

pub fn describe(setup: Setup, account: Account) -> Text {
  claim result.starts_with(run_report.describe(setup, account.outcome))

  names = List.filled_by(setup.shares.size, proposal => proposal_name(proposal))
  var text = "{run_report.describe(setup, account.outcome)}\n{over_time(account, names)}"
  for id in account.followed.keys().sorted() {
    text.add("\n{heading(id, account.outcome.fates[id])}{poll_table(account.followed[id], names)}")
  }

  text
}

fn over_time(account: Account, names: [Text]) -> Text {
  var header: List<Text> = ["time"]
  header += names.map(name => "prefer {name}") + names.map(name => "decided {name}")
  header += ["won", "split", "short"]

  rows = account.timeline.rows.map(row => {
    polls = row.polls
    [time_text(row.time)]
      + numbers(row.preferring + row.decided + [polls.won, polls.split, polls.short])
  })

  all = account.timeline.totals()
  "Over time:\n{right_aligned(header, rows)}"
    + "Polls in all: {all.won} won, {all.split} split, {all.short} short, {account.open_count} open\n"
}

fn heading(id: NodeId, fate: Fate) -> Text {
  fate_text = if fate.decision is some(decision) {
    "decided {proposal_name(decision.proposal)} at {time_text(decision.time)}"
  } else {
    "is undecided"
  }

  "Node {id} started with {proposal_name(fate.started_with)}, and {fate_text}.\n"
}

fn poll_table(entries: [Entry], names: [Text]) -> Text {
  var header: List<Text> = ["poll", "ended"]
  header.extend(names)
  header += ["missing", "from liars", "result", "streak", "prefers", "confidence"]
  right_aligned(header, entries.map(poll_cells))
}

fn poll_cells(entry: Entry) -> List<Text> {
  ended: Text = entry.end.map(end => time_text(end.time)) else "-"
  result_text: Text = match entry.end?.ending {
    some(:won(winner)) => "won {proposal_name(winner)}"
    some(:split) => "split"
    some(:short) => "short"
    none => "open"
  }

  var cells: List<Text> = ["{entry.number}", ended]
  cells += numbers(entry.votes + [entry.missing, entry.from_liars])
  cells += [result_text, "{entry.streak}", proposal_name(entry.preference)]
  cells.push(numbers(entry.confidence).join(":"))
  cells
}

fn numbers(counts: [Int]) -> List<Text> { counts.map(count => "{count}") }
