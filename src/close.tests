// Whole reconciliations of generated ledgers, judged by the rules in NOTES.md. The files in tests/
// use the helpers here, and each has the tests of one subject.
import csv
import time
import ./fixtures { december, entries_of, row, sample_group }
import ./journal
import ./matching { Cause }
import ./money { Amount }
import ./tests/scribbles { Scribble, Search, scribbled }
import ./tests/stories { Sale, story_of }

pub const usual = matching.Options { window: 10, transit: 0 }
pub const batched = matching.Options { ..usual, batches: true }

pub fn reconcile(
  rows: [Text],
  rule: Rule,
  options: matching.Options = usual,
  month: time.YearMonth = december,
) -> Close {
  Close(sample_group(month), entries_of(rows.map(each => each[..]), month), rule, options)
}

// Returns the ledger's rows, and then a row for each intercompany line of the saved journal.
pub fn posted(rows: [Text], drafts: [Draft]) -> List<Text> {
  var all = copy rows
  for cells in csv.rows(journal.csv_text(sample_group(), drafts), ',')[1..] {
    [_, date, company, account, sister, _, debit, credit, code, original, reference, _] =
      cells else panic("the journal has twelve columns")
    side = account.trim_prefix("Intercompany ")
    if side != "receivable" and side != "payable" { continue }
    booked = if credit.is_empty() { debit } else { "-{credit}" }
    amounts = [original, if booked.is_empty() { "0" } else { booked }].map(
      amount => if side == "payable" { negated(amount) } else { amount }
    )
    all.push("{company},{sister},{side},{date},{reference},{code},{amounts.join(",")}")
  }

  all
}

fn negated(amount: Str) -> Text {
  if amount.strip_prefix("-") is some(positive) { positive } else { "-{amount}" }
}

// Zeros are left out.
pub fn month_end_gaps(entries: [Entry]) -> Map<(Pair, Currency), Amount> {
  var gaps = Map<(Pair, Currency), Amount>()
  for entry in entries {
    if entry.date.year > 2026 { continue }
    gaps.get_or_insert((entry.pair, entry.original.currency), 0) += entry.gap()
  }

  gaps.retain((_, gap) => gap != 0)
  gaps
}

pub fn gaps_by_cause(close: Close) -> Map<(Text, Text, Cause, Text), Int> {
  var found = Map<(Text, Text, Cause, Text), Int>()
  for each in close.on_grid {
    (seller, buyer) = (close.group.name(each.pair.seller), close.group.name(each.pair.buyer))
    for finding in each.findings {
      gap = finding.gap
      found.get_or_insert((seller, buyer, finding.cause, gap.currency.code), 0) += Int(gap.amount)
    }
  }

  found.retain((_, amount) => amount != 0)
  found
}

pub fn causes(close: Close) -> List<(Pair, Cause, Text)> {
  listed = close.on_grid.flat_map(each => each.findings)
  listed
    .map(finding => (finding.pair, finding.cause, "{finding.gap}"))
    .sorted_by(each => (each.0, Int(each.1), each.2[..]))
}

// A gap that's wrongly called timing would be bridged each month, and never mended.
test "a match that's put down to timing closes by itself" (
  scribbles: List<Scribble>,
  search: Search,
) {
  close = reconcile(scribbled(scribbles), :seller, search.options())
  positions = List.filled_by(close.entries.size, at => at)
  for verdict, members in positions.group_by(at => close.verdicts[at]) {
    entries = members.map(at => close.entries[at])
    if verdict.cause != :timing or verdict.basis == :revaluation { continue }
    if verdict.basis == :unmatched {
      [only] = entries else panic("an unmatched entry is alone")
      expect only.is_late or only.date.plus_days(search.transit.days)?.year == 2027
    } else {
      expect entries.sum(entry => entry.gap()) == 0
      expect entries.all(entry => entry.original.currency == entries[0].original.currency)
    }
  }
}

test "prevailing books only move an entry or revalue" (
  scribbles: List<Scribble>,
  rule: Rule,
  search: Search,
) {
  for draft in reconcile(scribbled(scribbles), rule, search.options()).drafts {
    if draft.purpose is :wrong_sister | :exchange { continue }
    expect match rule {
      :seller => draft.lines.all(line => line.account != :receivable)
      :buyer => draft.lines.all(line => line.account != :payable)
      :senior => draft.lines.all(line => line.sister < draft.company)
    }
  }
}

test "the order of the rows doesn't change the grid" (scribbles: List<Scribble>, search: Search) {
  rows = scribbled(scribbles)
  forward = reconcile(rows, :seller, search.options())
  backward = reconcile(rows.reversed(), :seller, search.options())
  expect forward.on_grid.map(each => (each.pair, each.row))
    == backward.on_grid.map(each => (each.pair, each.row))
}

test "each planted slip is given its cause" (sales: List<Sale>) {
  story = story_of(sales)
  close = reconcile(story.rows, :seller)

  // The grid shows the same findings, at the closing rate.
  for each in close.on_grid {
    for at, cause in Cause.all {
      worth = each.findings.filter(one => one.cause == cause).sum(one => one.gap.worth())
      expect each.row.causes[at] == close.group.currency.nearest(worth)
    }
  }

  expect gaps_by_cause(close) == story.expected
}

// What both companies book next month under a sale's reference, whether or not the sale was right.
type Sequel = payment | credit_note | extra_charge
type Halves = together | seller_first | buyer_first | seller_splits | buyer_splits

test "what both sides book next month doesn't change this month's causes" (
  sales: List<(Sale, Sequel, Halves)>,
) {
  rows = story_of(sales.map(each => each.0)).rows
  var later = List<Text>()
  for number, (sale, sequel, halves) in sales {
    if sale.seller == sale.buyer { continue }

    // A full reversal looks like this payment, and the month's own entries are matched first.
    if sale.slip == :reversed_in_error and sequel == :payment { continue }
    amount = match sequel {
      :payment => -1000 * (number + 1)
      :credit_note => -7
      :extra_charge => 7
    }

    // An extra charge in parts can't be told from a correction of the invoice.
    part = if sequel == :extra_charge { 0 } else { -3 }
    (sold, bought) = (sale.sellers_books(), sale.buyers_books())
    booked: List<(Text, Int, Int)> = match halves {
      :together => [(sold, 5, amount), (bought, 5, amount)]
      :seller_first => [(sold, 5, amount), (bought, 6, amount)]
      :buyer_first => [(sold, 6, amount), (bought, 5, amount)]
      :seller_splits => [(sold, 6, amount - part), (sold, 7, part), (bought, 5, amount)]
      :buyer_splits => [(sold, 5, amount), (bought, 6, amount - part), (bought, 7, part)]
    }

    for (books, day, each) in booked {
      later.push(row("{books} 01-0{day} R{number} {each} {sale.code.text}"))
    }
  }

  expect causes(reconcile(rows + later, :seller)) == causes(reconcile(rows, :seller))
}
