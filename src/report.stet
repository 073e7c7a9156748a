// The report that's printed on the terminal.
import printf
import unicode
import ./close { Close, Comparison }
import ./drafts { Draft, Line }
import ./findings { Finding }
import ./grid
import ./group { Group }
import ./journal
import ./ledger { Entry, Pair }
import ./matching { Cause }
import ./money { Amount, Currency, Money }
import ./warnings

pub fn text(close: Close) -> Text {
  var report = "Sister company balances at {close.group.month.last_day()}\n"
  report += "Pairs that disagree: {close.on_grid.size} of {close.pair_count}\n"
  if close.tolerance is some(limit) and not close.passed_over.is_empty() {
    report += tolerance_line(close, limit)
  }

  for warning in warnings.list(close.group, close.entries) {
    report += "Warning: {printf.replace_control_chars(warning)}\n"
  }

  if not close.on_grid.is_empty() { report += "\n{grid_table(close)}" }
  if close.on_grid.any(each => not each.findings.is_empty()) {
    report += "\n{findings_table(close)}"
  }

  if close.drafts.is_empty() {
    "{report}\nNothing to adjust.\n"
  } else {
    "{report}\n{drafts_table(close)}"
  }
}

fn tolerance_line(close: Close, limit: Amount) -> Text {
  currency = close.group.currency
  net = Money { amount: close.passed_over.sum(each => each.row.difference), currency }
  "Within the tolerance of {Money { amount: limit, currency }}: {close.passed_over.size}, "
    + "with a net difference of {net}\n"
}

fn grid_table(close: Close) -> Text {
  var heading: List<Text> = ["Seller", "Buyer", "Receivable", "Payable", "Difference", "Exchange"]
  for cause in Cause.all { heading.push(cause.title) }
  heading.push("Rounding")
  alignments = List.filled_by(heading.size, at => {
    if at < 2 { unicode.Align.left } else { unicode.Align.right }
  })

  currency = close.group.currency
  var lines: List<List<Text>> = [heading]
  lines.append(grid_lines(close).map(line => line.cells(currency)))
  "Receivable minus payable, in {currency.code} at closing rates\n"
    + unicode.format_table(lines, alignments)
}

data GridLine { seller: Text, buyer: Text, row: grid.Row }

// Returns a line for each pair that disagrees, and then their total.
fn grid_lines(close: Close) -> List<GridLine> {
  claim result.size == close.on_grid.size + 1
  claim every at, each in close.on_grid {
    result[at].seller == close.group.name(each.pair.seller)
      and result[at].buyer == close.group.name(each.pair.buyer)
      and result[at].row == each.row
  }

  claim is_total(result[result.size - 1].row, close.on_grid)

  var lines = List<GridLine>(), total = grid.Row.empty()
  for done, each in close.on_grid {
    invariant is_total(total, close.on_grid[..done])

    seller = close.group.name(each.pair.seller)
    buyer = close.group.name(each.pair.buyer)
    lines.push(GridLine { seller, buyer, row: each.row })
    total.add(each.row)
  }

  lines.push(GridLine { seller: "Total", buyer: "", row: total })
  lines
}

// The difference and the rounding follow from these, as they do in any row.
spec fn is_total(total: grid.Row, shown: [Comparison]) -> Bool {
  total.receivable == shown.sum(each => each.row.receivable)
    and total.payable == shown.sum(each => each.row.payable)
    and total.exchange == shown.sum(each => each.row.exchange)
    and every at in 0..4 { total.causes[at] == shown.sum(each => each.row.causes[at]) }
}

fn GridLine.cells(self, currency: Currency) -> List<Text> {
  names: List<Text> = [@seller, @buyer]
  names + figures(@row, currency)
}

fn figures(row: grid.Row, currency: Currency) -> List<Text> {
  var amounts: List<Amount> = [row.receivable, row.payable, row.difference, row.exchange]
  amounts.extend(row.causes)
  amounts.push(row.rounding)
  amounts.map(amount => if amount == 0 { "-" } else { currency.digits(amount).with_commas() })
}

fn findings_table(close: Close) -> Text {
  group = close.group
  var lines: List<List<Text>> = [["Seller", "Buyer", "Cause", "Difference", "Why"]]
  for each in close.on_grid {
    for finding in each.findings {
      lines.push([
        group.name(each.pair.seller),
        group.name(each.pair.buyer),
        finding.cause.title,
        "{finding.gap}",
        explanation(finding, group),
      ])
      for entry in finding.entries { lines.push(["", "", "", "", "  {evidence(entry, group)}"]) }
    }
  }

  "Disagreements in the original currency\n"
    + unicode.format_table(lines, [:left, :left, :left, :right])
}

fn explanation(finding: Finding, group: Group) -> Text {
  why: Text = match finding.cause {
    :timing if finding.basis == :unmatched => "Taken to be in transit at month end"
    :timing if finding.basis == :reversal => "Reversed after month end"
    :timing
        if finding.entries.first_where(entry => entry.is_late) is some(late)
          and late.pair != finding.pair => {
      "Booked after month end, but {misnaming(late, finding.pair, group)}"
    }
    :timing => "Entries dated after month end close the gap"
    :wrong_sister => {
      (wrong, right) = finding.mix_up()
      misnaming(wrong, right.pair, group)
    }
    :disputed => "The same reference, but another amount or currency"
    :one_sided => "Only {group.name(finding.entries[0].company())} has booked it"
  }

  match finding.basis {
    :amount_and_date => "{why} (matched by amount and date only)"
    :batch => "{why} (matched as a batch)"
    :reference | :amount_alone | :bridge | :reversal | :revaluation | :unmatched => why
  }
}

// Says whom an entry names, and whom it should.
fn misnaming(entry: Entry, right: Pair, group: Group) -> Text {
  meant = group.name(right.keeper(entry.side.other()))
  "{group.name(entry.company())} named {group.name(entry.sister())} in place of {meant}"
}

fn evidence(entry: Entry, group: Group) -> Text {
  reference = if entry.reference.is_empty() { "no reference" } else { entry.reference[..] }
  "{group.name(entry.company())}: {entry.original} on {entry.date}, {reference} ({entry.source})"
}

fn drafts_table(close: Close) -> Text {
  group = close.group
  var lines: List<List<Text>> = [
    ["Entry", "Date", "Company", "Account", "Sister", "Debit", "Credit", "", "Memo"],
  ]
  for number, draft in close.drafts {
    company = group.companies[draft.company]
    for at, each in journal.columns(draft) {
      line = draft.lines[at]
      start: List<Text> = if at == 0 {
        ["{number + 1}", "{draft.date}", company.name]
      } else {
        ["", "", ""]
      }

      lines.push(
        start + [
          line.account.title,
          group.name(line.sister),
          journal.cell(each.debit, company.currency).with_commas(),
          journal.cell(each.credit, company.currency).with_commas(),
          company.currency.code,
          if at == 0 { draft.purpose.memo } else { subject(draft) },
        ]
      )
    }
  }

  "Draft adjusting entries, where the books of {close.rule.winner} prevail\n"
    + unicode.format_table(lines, [:right, :left, :left, :left, :left, :right, :right])
}

fn subject(draft: Draft) -> Text {
  Line { original, reference, .. } = draft.lines[0]
  if draft.purpose == :exchange { return "  the balance in {original.currency.code}" }
  size = Money { ..original, amount: original.amount.abs() }
  if reference.is_empty() { "  {size}" } else { "  {size}, {reference}" }
}
