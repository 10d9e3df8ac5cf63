// Lays the standings out as a table for people to read.
import render_usage { Day, Ledger, Recovery, Standing, standings }
import time
import unicode

const headings: List<Text> = ["who", "tier", "usage", "credit", "allowance", "owed", "recovers"]
const alignments: List<unicode.Align> = [:left, :left, :right, :right, :right, :right, :left]

pub fn text(ledger: Ledger) -> Text {
  var rows: List<List<Text>> = [headings]
  for show in standings(ledger) { add_rows(edit rows, show, depth: 0) }
  "Standings on {date_text(ledger.today)}\n\n{unicode.format_table(rows, alignments)}"
}

fn add_rows(edit rows: List<List<Text>>, party: Standing, depth: Size) {
  name = party.path.cut_last('/').1 else party.path
  rows.push([
    "  ".repeat(depth) + name,
    party.tier.name.replace("_", " "),
    party.totals.usage.with_commas(),
    party.totals.credit.with_commas(),
    party.allowance.with_commas(),
    party.totals.owed.with_commas(),
    party.recovery.map(days => recovery_text(days)) else "",
  ])

  for member in party.members { add_rows(edit rows, member, depth + 1) }
}

fn recovery_text(recovery: Recovery) -> Text {
  first = date_text(recovery.first_day)
  if recovery.lasting_day == recovery.first_day { return first }
  "{first}, for good {date_text(recovery.lasting_day)}"
}

fn date_text(number: Int) -> Text {
  day = Day.of(number) else return "after 9999-12-31"
  "{time.Date.from_day_number(day)}"
}
