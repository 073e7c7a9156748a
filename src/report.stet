// The report that's printed on the terminal.
import unicode
import ./close { Close }
import ./grid
import ./matching { Cause }
import ./money { Amount, Currency }

pub fn text(close: Close) -> Text {
  var report = "Sister company balances at {close.group.month.last_day()}\n"
  report += "Pairs that disagree: {close.disagreements.size} of {close.pair_count}\n"
  if not close.disagreements.is_empty() { report += "\n{grid_table(close)}" }
  report
}

fn grid_table(close: Close) -> Text {
  group = close.group
  var heading: List<Text> = ["Seller", "Buyer", "Receivable", "Payable", "Difference", "Exchange"]
  for cause in Cause.all { heading.push(cause.title) }
  heading.push("Rounding")

  var lines: List<List<Text>> = [heading], total = grid.Row.empty()
  for each in close.disagreements {
    names: List<Text> = [group.name(each.pair.seller), group.name(each.pair.buyer)]
    lines.push(names + figures(each.row, group.currency))
    total.add(each.row)
  }

  label: List<Text> = ["Total", ""]
  lines.push(label + figures(total, group.currency))
  alignments = List.filled_by(heading.size, at => {
    if at < label.size { unicode.Align.left } else { unicode.Align.right }
  })

  "Receivable minus payable, in {group.currency.code} at closing rates\n"
    + unicode.format_table(lines, alignments)
}

fn figures(row: grid.Row, currency: Currency) -> List<Text> {
  var amounts: List<Amount> = [row.receivable, row.payable, row.difference, row.exchange]
  amounts.extend(row.causes)
  amounts.push(row.rounding)
  amounts.map(amount => if amount == 0 { "-" } else { currency.digits(amount).with_commas() })
}
