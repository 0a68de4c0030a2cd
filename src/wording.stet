// How reports write proposals, nodes, times and tables.
import sorted
import unicode
import ./poll { Proposal }

// A to Z, and then AA, as a spreadsheet names its columns.
pub fn proposal_name(proposal: Proposal) -> Text {
  prefix = if proposal < 26 { "" } else { proposal_name(proposal / 26 - 1) }
  "{prefix}{Char(u8('A') + u8(proposal % 26))}"
}

// Lists node ids or seeds, with each run of consecutive ones as a range, as in "0-2, 7".
pub fn id_ranges(ids: [Int]) -> Text {
  var ranges = List<Text>(), start = 0
  for at, id in ids {
    if ids.get(at + 1) == id + 1 { continue }
    ranges.push(if at == start { "{id}" } else { "{ids[start]}-{id}" })
    start = at + 1
  }

  ranges.join(", ")
}

// The time that has each fraction of `times` below it, or none if there are no times.
pub fn time_quantiles(times: [Duration], fractions: [F64]) -> List<Text>? {
  quantiles = try sorted.quantiles(times.map(time => time.float_seconds()), fractions)
  quantiles.map(seconds_text)
}

pub fn time_text(time: Duration) -> Text { seconds_text(time.float_seconds()) }

fn seconds_text(seconds: F64) -> Text { "{seconds.to_fixed(decimal_places(seconds))}s" }

// A short time keeps three significant digits, down to the microsecond that the clock counts in.
fn decimal_places(seconds: F64) -> Size {
  3 + [0.1, 0.01, 0.001].count(threshold => seconds < threshold)
}

// Lays out a table. It takes the rows to save a copy, since there can be millions.
pub fn right_aligned(header: List<Text>, take rows: List<List<Text>>) -> Text {
  rows.insert(0, header)
  unicode.format_table(rows, List.filled(header.size, unicode.Align.right))
}
