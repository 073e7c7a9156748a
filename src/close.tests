// Whole reconciliations of generated ledgers, judged by the rules in NOTES.md.
import csv
import time
import ./fixtures { december, entries_of, january, row, sample_group }
import ./journal
import ./matching { Cause }
import ./money { Amount }
import ./tests/scribbles { Code, Name, Scribble, Search, scribbled }
import ./tests/stories { Sale, Story, story_of }

pub const usual = matching.Options { window: 10, transit: 0 }
pub const batched = matching.Options { ..usual, batches: true }

pub fn reconcile(
  rows: [Text],
  rule: Rule,
  options: matching.Options = usual,
  month: time.YearMonth = december,
) -> Close {
  Close(sample_group(month), entries_of(rows.map(each => each[..]), month), rule, options)
}

// Returns the ledger's rows, and then a row for each intercompany line of the saved journal.
pub fn posted(rows: [Text], drafts: [Draft]) -> List<Text> {
  var all = copy rows
  for cells in csv.rows(journal.csv_text(sample_group(), drafts), ',')[1..] {
    [_, date, company, account, sister, _, debit, credit, code, original, reference, _] =
      cells else panic("the journal has twelve columns")
    side = account.trim_prefix("Intercompany ")
    if side != "receivable" and side != "payable" { continue }
    booked = if credit.is_empty() { debit } else { "-{credit}" }
    amounts = [original, if booked.is_empty() { "0" } else { booked }].map(
      amount => if side == "payable" { negated(amount) } else { amount }
    )
    all.push("{company},{sister},{side},{date},{reference},{code},{amounts.join(",")}")
  }

  all
}

fn negated(amount: Str) -> Text {
  if amount.strip_prefix("-") is some(positive) { positive } else { "-{amount}" }
}

// A gap that's wrongly called timing would be bridged each month, and never mended.
test "a match that's put down to timing closes by itself" (
  scribbles: List<Scribble>,
  search: Search,
) {
  close = reconcile(scribbled(scribbles), :seller, search.options())
  positions = List.filled_by(close.entries.size, at => at)
  for verdict, members in positions.group_by(at => close.verdicts[at]) {
    entries = members.map(at => close.entries[at])
    if verdict.cause != :timing or verdict.basis == :revaluation { continue }
    if verdict.basis == :unmatched {
      [only] = entries else panic("an unmatched entry is alone")
      expect only.is_late or only.date.plus_days(search.transit.days)?.year == 2027
    } else {
      expect entries.sum(entry => entry.gap()) == 0
      expect entries.all(entry => entry.original.currency == entries[0].original.currency)
    }
  }
}

test "prevailing books only move an entry or revalue" (
  scribbles: List<Scribble>,
  rule: Rule,
  search: Search,
) {
  for draft in reconcile(scribbled(scribbles), rule, search.options()).drafts {
    if draft.purpose is :wrong_sister | :exchange { continue }
    expect match rule {
      :seller => draft.lines.all(line => line.account != :receivable)
      :buyer => draft.lines.all(line => line.account != :payable)
      :senior => draft.lines.all(line => line.sister < draft.company)
    }
  }
}

test "the order of the rows doesn't change the grid" (scribbles: List<Scribble>, search: Search) {
  rows = scribbled(scribbles)
  forward = reconcile(rows, :seller, search.options())
  backward = reconcile(rows.reversed(), :seller, search.options())
  expect forward.disagreements.map(each => (each.pair, each.row))
    == backward.disagreements.map(each => (each.pair, each.row))
}

pub fn gaps_by_cause(close: Close) -> Map<(Text, Text, Cause, Text), Int> {
  var found = Map<(Text, Text, Cause, Text), Int>()
  for each in close.disagreements {
    (seller, buyer) = (close.group.name(each.pair.seller), close.group.name(each.pair.buyer))
    for finding in each.findings {
      gap = finding.gap
      found.get_or_insert((seller, buyer, finding.cause, gap.currency.code), 0) += Int(gap.amount)
    }
  }

  found.retain((_, amount) => amount != 0)
  found
}

test "each planted slip is given its cause" (sales: List<Sale>) {
  story = story_of(sales)
  close = reconcile(story.rows, :seller)

  // The grid shows the same findings, at the closing rate.
  for each in close.disagreements {
    for at, cause in Cause.all {
      worth = each.findings.filter(one => one.cause == cause).sum(one => one.gap.worth())
      expect each.row.causes[at] == close.group.currency.nearest(worth)
    }
  }

  expect gaps_by_cause(close) == story.expected
}

pub fn causes(close: Close) -> List<(Pair, Cause, Text)> {
  listed = close.disagreements.flat_map(each => each.findings)
  listed
    .map(finding => (finding.pair, finding.cause, "{finding.gap}"))
    .sorted_by(each => (each.0, Int(each.1), each.2[..]))
}

// What both companies book next month under a sale's reference, whether or not the sale was right.
type Sequel = payment | credit_note | extra_charge
type Halves = together | seller_first | buyer_first | seller_splits | buyer_splits

test "what both sides book next month doesn't change this month's causes" (
  sales: List<(Sale, Sequel, Halves)>,
) {
  rows = story_of(sales.map(each => each.0)).rows
  var later = List<Text>()
  for number, (sale, sequel, halves) in sales {
    if sale.seller == sale.buyer { continue }

    // A full reversal looks like this payment, and the month's own entries are matched first.
    if sale.slip == :reversed_in_error and sequel == :payment { continue }
    amount = match sequel {
      :payment => -1000 * (number + 1)
      :credit_note => -7
      :extra_charge => 7
    }

    // An extra charge in parts can't be told from a correction of the invoice.
    part = if sequel == :extra_charge { 0 } else { -3 }
    (sold, bought) = (sale.sellers_books(), sale.buyers_books())
    booked: List<(Text, Int, Int)> = match halves {
      :together => [(sold, 5, amount), (bought, 5, amount)]
      :seller_first => [(sold, 5, amount), (bought, 6, amount)]
      :buyer_first => [(sold, 6, amount), (bought, 5, amount)]
      :seller_splits => [(sold, 6, amount - part), (sold, 7, part), (bought, 5, amount)]
      :buyer_splits => [(sold, 5, amount), (bought, 6, amount - part), (bought, 7, part)]
    }

    for (books, day, each) in booked {
      later.push(row("{books} 01-0{day} R{number} {each} {sale.code.text}"))
    }
  }

  expect causes(reconcile(rows + later, :seller)) == causes(reconcile(rows, :seller))
}

test "--batches changes no pair's receivable, payable, difference or exchange" (
  scribbles: List<Scribble>,
  search: Search,
) {
  rows = scribbled(scribbles)
  with_batches = reconcile(rows, :seller, matching.Options { ..search.options(), batches: true })
  without = reconcile(rows, :seller, matching.Options { ..search.options(), batches: false })
  expect with_batches.pair_count == without.pair_count
  expect without.verdicts.all(verdict => verdict.basis != :batch)
  for (one, other) in [(with_batches, without), (without, with_batches)] {
    for Disagreement { pair, row: shown, .. } in one.disagreements {
      // A pair that's only listed for mistakes that offset each other may come to agree.
      theirs = other.disagreements.first_where(each => each.pair == pair)?.row else {
        expect shown.difference == 0 and shown.exchange == 0
        continue
      }

      expect (shown.receivable, shown.payable, shown.difference, shown.exchange)
        == (theirs.receivable, theirs.payable, theirs.difference, theirs.exchange)
    }
  }
}

// One transfer that pays several invoices, which both companies have booked.
type Mishap = nothing | lines_are_late | transfer_is_late | wrong_sister

data PaymentRun {
  sale: Sale,  // Only its companies, its currency and whose books have the transfer count.
  mishap: Mishap,
  quotes_an_invoice: Bool,
  nets_a_credit_note: Bool,
}

// Each run has a pair or a currency of its own, or else two would make one batch.
fn story_of_payments(runs: [PaymentRun]) -> Story {
  var story = Story {}, taken = Set<(Name, Name, Code)>()
  for number, run in runs {
    Sale { seller, buyer, code, .. } = run.sale
    if seller == buyer or not taken.add((seller, buyer, code)) { continue }
    (itemized, lumped, sign) = (run.sale.proper_books(), run.sale.slipping_books(), run.sale.sign())
    var amounts: List<Int> = [1000 * (number + 1), 100 + number]
    if run.nets_a_credit_note { amounts.push(-10 - number) }
    lines_day = if run.mishap == :lines_are_late { "01-03" } else { "12-29" }
    for at, amount in amounts {
      for books in [run.sale.sellers_books(), run.sale.buyers_books()] {
        story.rows.push(row("{books} 11-02 R{number}x{at} {amount} {code.text}"))
      }

      story.rows.push(row("{itemized} {lines_day} R{number}x{at} {-amount} {code.text}"))
    }

    total = amounts.sum()
    books = if run.mishap == :wrong_sister { run.sale.misnamed_books() } else { lumped }
    day = if run.mishap == :transfer_is_late { "01-03" } else { "12-30" }
    reference = if run.quotes_an_invoice { "R{number}x1" } else { "PAY{number}" }
    story.rows.push(row("{books} {day} {reference} {-total} {code.text}"))
    match run.mishap {
      :nothing => {}
      :lines_are_late => story.note(seller, buyer, :timing, code, sign * total)
      :transfer_is_late => story.note(seller, buyer, :timing, code, -sign * total)
      :wrong_sister => story.note_wrong_sister(run.sale, -total)
    }
  }

  story.expected.retain((_, amount) => amount != 0)
  story
}

test "each transfer for a batch is given its cause, and is settled once the drafts are posted" (
  runs: List<PaymentRun>,
  rule: Rule,
) {
  story = story_of_payments(runs)
  close = reconcile(story.rows, rule, batched)
  expect gaps_by_cause(close) == story.expected

  rows = posted(story.rows, close.drafts)
  again = reconcile(rows, rule, batched)
  expect gaps_by_cause(again).is_empty()
  expect again.drafts == []
  expect causes(reconcile(rows, :seller, batched, january)) == []
}

// Zeros are left out.
pub fn month_end_gaps(entries: [Entry]) -> Map<(Pair, Currency), Amount> {
  var gaps = Map<(Pair, Currency), Amount>()
  for entry in entries {
    if entry.date.year > 2026 { continue }
    gaps.get_or_insert((entry.pair, entry.original.currency), 0) += entry.gap()
  }

  gaps.retain((_, gap) => gap != 0)
  gaps
}
