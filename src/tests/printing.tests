// What the report prints, and that it agrees with the ledgers and the saved files.
import csv
import server/scenarios { write_file }
import ../close { reconcile }
import ../drafts { Draft, Rule }
import ../fixtures
import ../journal
import ../ledger { Pair }
import ../main { city_books, reported, run_close, sample_books, with_books }
import ../matching { Cause }
import ../report
import ./scribbles { Name, Scribble, Search, scribbled }

test "the grid has a row for each pair that disagrees, and a total" with scenarios {
  rows = [
    "US>DE 12-31 B 2000 USD",
    "DE<US 01-04 B 2000 USD 1790",
    "DE>US 12-01 A 100 USD 95",
    "US<DE 12-01 A 90 USD",
    "DE>FR 12-01 C 5 EUR",
    "FR<DE 12-01 C 5 EUR",
  ]
  with_books(sample_books(rows), () => {
    result = run_close("ledger.csv")
    expect result.exit_code == 1
    expect result.stdout.lines()[1..8].join("\n") == """
      Pairs that disagree: 2 of 3

      Receivable minus payable, in EUR at closing rates
      Seller  Buyer  Receivable  Payable  Difference  Exchange    Timing  Wrong sister  Disputed  One-sided  Rounding
      DE      US          95.00    81.00       14.00      5.00         -             -      9.00          -         -
      US      DE       1,800.00        -    1,800.00         -  1,800.00             -         -          -         -
      Total            1,895.00    81.00    1,814.00      5.00  1,800.00             -      9.00          -         -
      """
  })
}

test "a pair whose mistakes offset each other still disagrees" with scenarios {
  with_books(sample_books(["DE>FR 12-01 A 5 EUR", "FR<DE 12-30 - 5 EUR"]), () => {
    result = run_close("ledger.csv")
    expect result.exit_code == 1
    expect result.stdout.contains("-5.00 EUR  Only FR has booked it\n")
    expect result.stdout.contains("FR: 5.00 EUR on 2026-12-30, no reference (ledger.csv:3)\n")
  })
}

test "a difference that's finer than the books can hold exits with 0" with scenarios {
  rows = [
    "DE>JP 12-01 A 0.01 USD 0.01",
    "JP<DE 12-01 A 0.01 USD 1",
    "DE>JP 12-01 B 1 JPY 0.01",
    "JP<DE 12-01 B 1 JPY",
  ]
  with_books(sample_books(rows), () => {
    result = run_close("ledger.csv")
    expect result.exit_code == 0
    expect result.stdout.contains("Pairs that disagree: 1 of 1")
    expect result.stdout.ends_with("Nothing to adjust.\n")
  })
}

test "the report says on what evidence a gap is timing" with scenarios {
  (second, why) = each(
    ("FR<DE 01-02 A 5 EUR", "Entries dated after month end close the gap"),
    (
      "FR<DE 01-02 X 5 EUR",
      "Entries dated after month end close the gap (matched by amount and date only)",
    ),
    ("DE>FR 01-02 A -5 EUR", "Reversed after month end"),
  )
  with_books(sample_books(["DE>FR 12-30 A 5 EUR", second]), () => {
    expect run_close("ledger.csv").stdout.contains("5.00 EUR  {why}\n")
  })
}

test "a late entry under the wrong sister isn't said to close the gap" with scenarios {
  with_books(sample_books(["DE>FR 12-30 A 5 EUR", "FR<JP 01-02 A 5 EUR"]), () => {
    expect run_close("ledger.csv").stdout
      .contains("Timing    5.00 EUR  Booked after month end, but FR named JP in place of DE\n")
  })
}

test "a late invoice in another amount is listed both as timing and as a dispute" with scenarios {
  rows = [
    "Berlin,Paris,receivable,2026-12-29,A,EUR,100,",
    "Paris,Berlin,payable,2027-01-04,A,EUR,90,",
    "Berlin,Paris,receivable,2026-12-30,B,EUR,250,",
    "Paris,Boston,payable,2027-01-05,B,EUR,250,",
    "Paris,Berlin,payable,2026-12-20,C,EUR,40,",
    "Paris,Berlin,payable,2027-01-08,C,EUR,-40,",
  ]
  report = """
    Sister company balances at 2026-12-31
    Pairs that disagree: 1 of 2

    Receivable minus payable, in EUR at closing rates
    Seller  Buyer  Receivable  Payable  Difference  Exchange  Timing  Wrong sister  Disputed  One-sided  Rounding
    Berlin  Paris      350.00    40.00      310.00         -  300.00             -     10.00          -         -
    Total              350.00    40.00      310.00         -  300.00             -     10.00          -         -

    Disagreements in the original currency
    Seller  Buyer  Cause     Difference  Why
    Berlin  Paris  Timing     90.00 EUR  Entries dated after month end close the gap
                                           Berlin: 100.00 EUR on 2026-12-29, A (ledger.csv:2)
                                           Paris: 90.00 EUR on 2027-01-04, A (ledger.csv:3)
    Berlin  Paris  Timing    250.00 EUR  Booked after month end, but Paris named Boston in place of Berlin
                                           Berlin: 250.00 EUR on 2026-12-30, B (ledger.csv:4)
                                           Paris: 250.00 EUR on 2027-01-05, B (ledger.csv:5)
    Berlin  Paris  Timing    -40.00 EUR  Reversed after month end
                                           Paris: 40.00 EUR on 2026-12-20, C (ledger.csv:6)
                                           Paris: -40.00 EUR on 2027-01-08, C (ledger.csv:7)
    Berlin  Paris  Disputed   10.00 EUR  The same reference, but another amount or currency
                                           Berlin: 100.00 EUR on 2026-12-29, A (ledger.csv:2)
                                           Paris: 90.00 EUR on 2027-01-04, A (ledger.csv:3)

    Draft adjusting entries, where the books of the seller prevail
    Entry  Date        Company  Account                Sister   Debit  Credit       Memo
        1  2026-12-31  Paris    Intercompany payable   Berlin           90.00  EUR  Bridge month end
                                In transit             Berlin   90.00          EUR    90.00 EUR, A
        2  2027-01-01  Paris    Intercompany payable   Berlin   90.00          EUR  Reverse the month-end bridge
                                In transit             Berlin           90.00  EUR    90.00 EUR, A
        3  2026-12-31  Paris    Intercompany payable   Berlin          250.00  EUR  Bridge month end
                                In transit             Berlin  250.00          EUR    250.00 EUR, B
        4  2027-01-01  Paris    Intercompany payable   Berlin  250.00          EUR  Reverse the month-end bridge
                                In transit             Berlin          250.00  EUR    250.00 EUR, B
        5  2026-12-31  Paris    Intercompany payable   Berlin   40.00          EUR  Bridge month end
                                In transit             Berlin           40.00  EUR    40.00 EUR, C
        6  2027-01-01  Paris    Intercompany payable   Berlin           40.00  EUR  Reverse the month-end bridge
                                In transit             Berlin   40.00          EUR    40.00 EUR, C
        7  2026-12-31  Paris    Intercompany payable   Berlin           10.00  EUR  Take the prevailing amount
                                Intercompany suspense  Berlin   10.00          EUR    10.00 EUR, A
    """
  with_books(city_books(rows), () => { expect run_close("ledger.csv") == reported(1, report) })
}

test "a posted revaluation counts as exchange, and rounding has its own column" with scenarios {
  rows = [
    "Berlin,Boston,receivable,2026-12-03,B-1,USD,100.05,110.00",
    "Berlin,Boston,receivable,2026-12-31,,USD,0,-8.00",
    "Boston,Berlin,payable,2026-12-04,B-1,USD,100.00,",
    "Berlin,Boston,receivable,2026-12-30,B-2,USD,10.05,9.25",
    "Boston,Berlin,payable,2027-01-04,B-2,USD,10.05,",
  ]
  report = """
    Sister company balances at 2026-12-31
    Pairs that disagree: 1 of 1
    Warning: Berlin booked 1 entry in USD over 10% from the closing rate, first at ledger.csv:2. Check the book amounts and the rate.

    Receivable minus payable, in EUR at closing rates
    Seller  Buyer   Receivable  Payable  Difference  Exchange  Timing  Wrong sister  Disputed  One-sided  Rounding
    Berlin  Boston      111.25    92.00       19.25      9.96    9.25             -      0.05          -     -0.01
    Total               111.25    92.00       19.25      9.96    9.25             -      0.05          -     -0.01

    Disagreements in the original currency
    Seller  Buyer   Cause     Difference  Why
    Berlin  Boston  Timing     10.05 USD  Entries dated after month end close the gap
                                            Berlin: 10.05 USD on 2026-12-30, B-2 (ledger.csv:5)
                                            Boston: 10.05 USD on 2027-01-04, B-2 (ledger.csv:6)
    Berlin  Boston  Disputed    0.05 USD  The same reference, but another amount or currency
                                            Berlin: 100.05 USD on 2026-12-03, B-1 (ledger.csv:2)
                                            Boston: 100.00 USD on 2026-12-04, B-1 (ledger.csv:4)

    Draft adjusting entries, where the books of the seller prevail
    Entry  Date        Company  Account                  Sister  Debit  Credit       Memo
        1  2026-12-31  Berlin   Intercompany receivable  Boston           9.96  EUR  Revalue to the closing rate
                                Exchange gain or loss    Boston   9.96          EUR    the balance in USD
        2  2026-12-31  Boston   Intercompany payable     Berlin          10.05  USD  Bridge month end
                                In transit               Berlin  10.05          USD    10.05 USD, B-2
        3  2027-01-01  Boston   Intercompany payable     Berlin  10.05          USD  Reverse the month-end bridge
                                In transit               Berlin          10.05  USD    10.05 USD, B-2
        4  2026-12-31  Boston   Intercompany payable     Berlin           0.05  USD  Take the prevailing amount
                                Intercompany suspense    Berlin   0.05          USD    0.05 USD, B-1
    """
  with_books(city_books(rows), () => { expect run_close("ledger.csv") == reported(1, report) })
}

test "no name or reference can send the terminal a control character" with scenarios {
  with_books(sample_books([]), () => {
    write_file("companies", "company,currency\nDE,EUR\n\u{1b}[2J,EUR\n")
    write_file("ledger.csv", "{fixtures.header}DE,\u{1b}[2J,payable,2026-12-01,\u{1b}[2J,EUR,5,")
    result = run_close("ledger.csv")
    expect result.exit_code == 1 and result.stdout.contains("Warning: ")
    expect not result.stdout.contains("\u{1b}")
  })
}

// What a whole unit of each currency is worth in the fixtures, in thousandths of a cent.
table thousandths(code: Str) -> Int {
  "EUR" => 100_000
  "USD" => 90_000
  else  => 613
}

fn to_cents(worth: Int) -> Int { worth.sign() * ((worth.abs() + 500) / 1000) }

// Works out a pair's receivable, payable, difference and exchange from the text of its rows.
fn figures_by_hand(rows: [Text], seller: Str, buyer: Str) -> List<Int> {
  var receivable = 0, payable = 0, exchange = 0
  for text in rows {
    [company, sister, side, date, _, code, amount, book_amount] =
      text.split(',').list() else panic("a row has eight cells")
    if date.starts_with("2027") { continue }
    own_code = if company == "US" { "USD" } else if company == "JP" { "JPY" } else { "EUR" }
    booked = whole(book_amount) * thousandths(own_code)
    drift = booked - whole(amount) * thousandths(code)
    if side == "receivable" and company == seller and sister == buyer {
      receivable += booked
      exchange += drift
    } else if side == "payable" and company == buyer and sister == seller {
      payable += booked
      exchange -= drift
    }
  }

  difference = to_cents(receivable) - to_cents(payable)
  [to_cents(receivable), to_cents(payable), difference, to_cents(exchange)]
}

pub fn whole(text: Str) -> Int { text.to_int() else panic("{text} isn't a whole number") }

// Reads the figures, in cents, of the report's grid line that begins with these words.
pub fn printed_figures(printed: Str, label: [Str]) -> List<Int>? {
  grid_text = try printed.cut_text("Rounding\n").1
  line = try grid_text.cut_text("\n\n").0
    .lines()
    .first_where(each => { each.words().list().first_items(label.size) == label })

  line.words().list()[label.size..].map(cell => {
    if cell == "-" { 0 } else { whole(cell.replace(",", "").replace(".", "")) }
  })
}

test "the printed grid agrees with sums by hand, and with the listed disagreements" (
  scribbles: List<Scribble>,
  search: Search,
) {
  rows = scribbled(scribbles)
  close = reconcile(rows, :seller, search.options())
  printed = report.text(close)
  listed = close.on_grid.flat_map(each => each.findings)
  var total = List.filled(9, 0)
  for seller in Name.all {
    for buyer in Name.all {
      var expected = figures_by_hand(rows, seller.text, buyer.text)
      found = listed.filter(one => one.pair == Pair { seller: Int(seller), buyer: Int(buyer) })
      for cause in Cause.all {
        expected.push(to_cents(found.filter(one => one.cause == cause).sum(one => {
          code = one.gap.currency.code
          Int(one.gap.amount) * thousandths(code) / if code == "JPY" { 1 } else { 100 }
        })))
      }

      expected.push(expected[2] - expected[3..].sum())
      shown = printed_figures(printed, [seller.text, buyer.text])
      if found.is_empty() and expected[2..].all(figure => figure == 0) {
        expect shown is none
      } else {
        expect shown == expected
        for at, figure in expected { total[at] += figure }
      }
    }
  }

  expect (printed_figures(printed, ["Total"]) else List.filled(9, 0)) == total
}

// Returns the lines of one of the report's tables, below its heading, with single spaces.
fn printed_table(printed: Str, title: Str) -> List<Text> {
  section = printed.split_text("\n\n").first_where(each => each.starts_with(title)) else return []
  section.lines()[2..].map(line => squeezed(line))
}

fn squeezed(text: Str) -> Text { text.words().list().join(" ") }

test "the report prints every disagreement, with every entry behind it" (
  scribbles: List<Scribble>,
  search: Search,
) {
  close = reconcile(scribbled(scribbles), :seller, search.options())
  lines = printed_table(report.text(close), "Disagreements in the original currency")
  var at = 0
  for finding in close.on_grid.flat_map(each => each.findings) {
    names = "{Name.all[finding.pair.seller].text} {Name.all[finding.pair.buyer].text}"
    expect lines[at].starts_with("{names} {finding.cause.title} {finding.gap} ")
    at += 1
    for position, entry in close.entries {
      if close.verdicts[position].match_id != finding.match_id { continue }
      expect lines[at].starts_with(
        "{Name.all[entry.company()].text}: {entry.original} on {entry.date}"
      )
      expect lines[at].ends_with("(ledger:{position + 2})")
      at += 1
    }
  }

  expect at == lines.size
}

test "where the report says that later entries close a gap, the pair's own do" (
  scribbles: List<Scribble>,
  search: Search,
) {
  close = reconcile(scribbled(scribbles), :seller, search.options())
  lines = printed_table(report.text(close), "Disagreements in the original currency")
  var at = 0
  for finding in close.on_grid.flat_map(each => each.findings) {
    if lines[at].contains("close the gap") or lines[at].contains("Reversed after") {
      later = finding.entries.filter(entry => {
        entry.is_late
          and (entry.pair, entry.original.currency) == (finding.pair, finding.gap.currency)
      })

      expect finding.gap.amount + later.sum(entry => entry.gap()) == 0
    }

    at += 1 + finding.entries.size
  }
}

test "the report prints the drafts that the journal saves, and they balance as written" (
  scribbles: List<Scribble>,
  rule: Rule,
  search: Search,
) {
  close = reconcile(scribbled(scribbles), rule, search.options())
  lines =
    printed_table(report.text(close), "Draft adjusting entries, where the books of {rule.winner}")
  saved = csv.rows(journal.csv_text(close.group, close.drafts), ',')[1..]
  expect lines.size == 2 * close.drafts.size and saved.size == lines.size
  for at, cells in saved {
    [number, date, company, account, sister, code, debit, credit, ..] =
      cells else panic("short row")
    start = if at % 2 == 0 { "{number} {date} {company}" } else { "" }
    amount = "{debit}{credit}".with_commas()
    expect lines[at].starts_with(squeezed("{start} {account} {sister} {amount} {code}"))
    expect fixtures.companies.contains("{company},{code}")

    other = saved[if at % 2 == 0 { at + 1 } else { at - 1 }]
    expect (other[0], other[6], other[7]) == (number, credit, debit)
  }
}
