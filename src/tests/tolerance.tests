// Which pairs --tolerance passes over, and that it changes nothing else.
import server/scenarios { read_file, write_file }
import ../close { Close, causes, month_end_gaps, posted, reconcile }
import ../drafts { Draft, Rule }
import ../fixtures { row }
import ../ledger { Pair }
import ../main { city_books, refused, reported, run_close, sample_books, saved_rows, with_books }
import ../money { Amount }
import ../report
import ./printing { printed_figures, whole }
import ../trail
import ./scribbles { Name, Scribble, Search, scribbled }
import ./stories { Sale, story_of }

test "a pair within the tolerance has no row and no draft" with scenarios {
  rows = [
    "Berlin,Boston,receivable,2026-12-03,B-1,USD,1000.00,917.00",
    "Boston,Berlin,payable,2026-12-04,B-1,USD,1000.00,",
  ]
  report = """
    Sister company balances at 2026-12-31
    Pairs that disagree: 0 of 1
    Within the tolerance of 5.00 EUR: 1, with a net difference of -3.00 EUR

    Nothing to adjust.
    """
  with_books(city_books(rows), () => {
    expect run_close("ledger.csv --tolerance 5") == reported(0, report)
  })
}

test "the tolerance holds either way, and not a cent beyond" with scenarios {
  rows = [
    "Paris,Boston,receivable,2026-12-07,P-1,USD,1000.00,925.01",
    "Boston,Paris,payable,2026-12-08,P-1,USD,1000.00,",
    "Berlin,Boston,receivable,2026-12-03,B-1,USD,1000.00,925.00",
    "Boston,Berlin,payable,2026-12-04,B-1,USD,1000.00,",
    "Boston,Berlin,receivable,2026-12-10,U-1,USD,2000.00,",
    "Berlin,Boston,payable,2026-12-11,U-1,USD,2000.00,1845.00",
  ]
  report = """
    Sister company balances at 2026-12-31
    Pairs that disagree: 1 of 3
    Within the tolerance of 5.00 EUR: 2, with a net difference of 0.00 EUR

    Receivable minus payable, in EUR at closing rates
    Seller  Buyer   Receivable  Payable  Difference  Exchange  Timing  Wrong sister  Disputed  One-sided  Rounding
    Paris   Boston      925.01   920.00        5.01      5.01       -             -         -          -         -
    Total               925.01   920.00        5.01      5.01       -             -         -          -         -

    Draft adjusting entries, where the books of the seller prevail
    Entry  Date        Company  Account                  Sister  Debit  Credit       Memo
        1  2026-12-31  Paris    Intercompany receivable  Boston           5.01  EUR  Revalue to the closing rate
                                Exchange gain or loss    Boston   5.01          EUR    the balance in USD
    """
  with_books(city_books(rows), () => {
    expect run_close("ledger.csv --tolerance 5.00") == reported(1, report)
  })
}

test "other pairs keep their small drafts, and the tolerance comes before a warning"
    with scenarios {
  rows = [
    "Paris,Boston,receivable,2026-12-07,P-1,USD,1000.00,919.40",
    "Boston,Paris,payable,2026-12-08,P-1,USD,900.00,",
    "Berlin,Boston,receivable,2026-12-03,B-1,USD,1000.00,921.75",
    "Boston,Berlin,payable,2026-12-04,B-1,USD,1000.00,",
  ]
  report = """
    Sister company balances at 2026-12-31
    Pairs that disagree: 1 of 2
    Within the tolerance of 2.50 EUR: 1, with a net difference of 1.75 EUR
    Warning: The closing rate of USD is dated 2026-12-18, over 7 days before month end.

    Receivable minus payable, in EUR at closing rates
    Seller  Buyer   Receivable  Payable  Difference  Exchange  Timing  Wrong sister  Disputed  One-sided  Rounding
    Paris   Boston      919.40   828.00       91.40     -0.60       -             -     92.00          -         -
    Total               919.40   828.00       91.40     -0.60       -             -     92.00          -         -

    Disagreements in the original currency
    Seller  Buyer   Cause     Difference  Why
    Paris   Boston  Disputed  100.00 USD  The same reference, but another amount or currency
                                            Paris: 1,000.00 USD on 2026-12-07, P-1 (ledger.csv:2)
                                            Boston: 900.00 USD on 2026-12-08, P-1 (ledger.csv:3)

    Draft adjusting entries, where the books of the seller prevail
    Entry  Date        Company  Account                  Sister   Debit  Credit       Memo
        1  2026-12-31  Paris    Intercompany receivable  Boston    0.60          EUR  Revalue to the closing rate
                                Exchange gain or loss    Boston            0.60  EUR    the balance in USD
        2  2026-12-31  Boston   Intercompany payable     Paris           100.00  USD  Take the prevailing amount
                                Intercompany suspense    Paris   100.00          USD    100.00 USD, P-1
    """
  with_books(city_books(rows, ["2026-12-18,USD,0.92"]), () => {
    expect run_close("ledger.csv --tolerance 2.5") == reported(1, report)
  })
}

test "what two companies owe each other isn't netted to fit the tolerance" with scenarios {
  rows = [
    "Berlin,Boston,receivable,2026-12-03,B-1,USD,1000.00,928.00",
    "Boston,Berlin,payable,2026-12-04,B-1,USD,1000.00,",
    "Boston,Berlin,receivable,2026-12-10,U-1,USD,1000.00,",
    "Berlin,Boston,payable,2026-12-11,U-1,USD,1000.00,928.00",
    "Berlin,Paris,receivable,2026-12-14,B-2,EUR,400.00,",
    "Paris,Berlin,payable,2026-12-15,B-2,EUR,400.00,",
  ]
  report = """
    Sister company balances at 2026-12-31
    Pairs that disagree: 2 of 3

    Receivable minus payable, in EUR at closing rates
    Seller  Buyer   Receivable   Payable  Difference  Exchange  Timing  Wrong sister  Disputed  One-sided  Rounding
    Berlin  Boston      928.00    920.00        8.00      8.00       -             -         -          -         -
    Boston  Berlin      920.00    928.00       -8.00     -8.00       -             -         -          -         -
    Total             1,848.00  1,848.00           -         -       -             -         -          -         -

    Draft adjusting entries, where the books of the seller prevail
    Entry  Date        Company  Account                  Sister  Debit  Credit       Memo
        1  2026-12-31  Berlin   Intercompany receivable  Boston           8.00  EUR  Revalue to the closing rate
                                Exchange gain or loss    Boston   8.00          EUR    the balance in USD
        2  2026-12-31  Berlin   Intercompany payable     Boston   8.00          EUR  Revalue to the closing rate
                                Exchange gain or loss    Boston           8.00  EUR    the balance in USD
    """
  with_books(city_books(rows), () => {
    expect run_close("ledger.csv --tolerance 5") == reported(1, report)
  })
}

test "the tolerance is in the group's currency, with its decimal places" with scenarios {
  rows = [
    "Berlin,Paris,receivable,2026-12-30,B-2,EUR,400.00,",
    "Paris,Berlin,payable,2027-01-04,B-2,EUR,400.00,",
    "Berlin,Boston,receivable,2026-12-03,B-1,USD,1000.00,912.00",
    "Boston,Berlin,payable,2026-12-04,B-1,USD,1000.00,",
    "Paris,Boston,receivable,2026-12-07,P-1,USD,500.00,459.00",
    "Boston,Paris,payable,2026-12-08,P-1,USD,500.00,",
  ]
  report = """
    Sister company balances at 2026-12-31
    Pairs that disagree: 1 of 3
    Within the tolerance of 1,500 JPY: 2, with a net difference of -1,440 JPY

    Receivable minus payable, in JPY at closing rates
    Seller  Buyer  Receivable  Payable  Difference  Exchange  Timing  Wrong sister  Disputed  One-sided  Rounding
    Berlin  Paris      64,000        -      64,000         -  64,000             -         -          -         -
    Total              64,000        -      64,000         -  64,000             -         -          -         -

    Disagreements in the original currency
    Seller  Buyer  Cause   Difference  Why
    Berlin  Paris  Timing  400.00 EUR  Entries dated after month end close the gap
                                         Berlin: 400.00 EUR on 2026-12-30, B-2 (ledger.csv:2)
                                         Paris: 400.00 EUR on 2027-01-04, B-2 (ledger.csv:3)

    Draft adjusting entries, where the books of the buyer prevail
    Entry  Date        Company  Account                  Sister   Debit  Credit       Memo
        1  2026-12-31  Berlin   Intercompany receivable  Paris           400.00  EUR  Bridge month end
                                In transit               Paris   400.00          EUR    400.00 EUR, B-2
        2  2027-01-01  Berlin   Intercompany receivable  Paris   400.00          EUR  Reverse the month-end bridge
                                In transit               Paris           400.00  EUR    400.00 EUR, B-2
    """
  with_books(city_books(rows, ["2026-12-31,EUR,160", "2026-12-31,USD,147.2"]), () => {
    expect run_close("ledger.csv --tolerance 1500", rule: "buyer", currency: "JPY")
      == reported(1, report)
  })
}

test "a tolerance of 0 doesn't pass over a cent" with scenarios {
  rows = [
    "Berlin,Boston,receivable,2026-12-03,B-1,USD,1000.00,920.01",
    "Boston,Berlin,payable,2026-12-04,B-1,USD,1000.00,",
  ]
  report = """
    Sister company balances at 2026-12-31
    Pairs that disagree: 1 of 1

    Receivable minus payable, in EUR at closing rates
    Seller  Buyer   Receivable  Payable  Difference  Exchange  Timing  Wrong sister  Disputed  One-sided  Rounding
    Berlin  Boston      920.01   920.00        0.01      0.01       -             -         -          -         -
    Total               920.01   920.00        0.01      0.01       -             -         -          -         -

    Draft adjusting entries, where the books of the seller prevail
    Entry  Date        Company  Account                  Sister  Debit  Credit       Memo
        1  2026-12-31  Berlin   Intercompany receivable  Boston           0.01  EUR  Revalue to the closing rate
                                Exchange gain or loss    Boston   0.01          EUR    the balance in USD
    """
  with_books(city_books(rows), () => {
    expect run_close("ledger.csv --tolerance 0") == reported(1, report)
  })
}

test "a tolerance that isn't an amount of 0 or more is refused, and nothing is saved"
    with scenarios {
  text = each("0.005", "-1", "-0.01", "five", "1e2", "1,000", "5EUR", "1000000000000000")
  with_books(sample_books(["DE>FR 12-14 B-2 400.00 EUR", "FR<DE 12-15 B-2 400.00 EUR"]), () => {
    expect run_close("--tolerance {text} ledger.csv --journal journal --matches matches")
      == refused("--tolerance: \"{text}\" isn't an amount of EUR that's 0 or more, such as 5.00")
    expect read_file("journal") is none and read_file("matches") is none
  })
}

test "the journal holds just the drafts that are left, numbered from 1" with scenarios {
  rows = ["DE>US 12-01 A 100 USD 93", "US<DE 12-01 A 100 USD", "DE>FR 12-01 B 9 EUR"]
  with_books(sample_books(rows), () => {
    expect run_close("ledger.csv --tolerance 3.000 --journal out").exit_code == 1
    expect saved_rows("out")[1..] == [
      "1,2026-12-31,FR,Intercompany payable,DE,EUR,,9.00,EUR,-9.00,B,Follow the prevailing books",
      "1,2026-12-31,FR,Intercompany suspense,DE,EUR,9.00,,EUR,9.00,B,Follow the prevailing books",
    ]
  })
}

test "a pair that would have had no row isn't counted as within the tolerance" with scenarios {
  with_books(sample_books(["DE>US 12-01 A 100 USD 90", "US<DE 12-01 A 100 USD"]), () => {
    expect run_close("ledger.csv --tolerance {each(0, 5)}") == run_close("ledger.csv")
  })
}

// Rule 6 in NOTES.md: without its drafts, such a pair would never agree.
test "a pair that disagrees in an original currency is never passed over" with scenarios {
  (first, second) = each(
    ("DE>FR 12-01 A 100 EUR", "FR<DE 12-01 A 98 EUR"),
    ("DE>FR 12-30 A 2 EUR", "FR<DE 01-02 A 2 EUR"),
    ("DE>FR 12-01 A 2 EUR", "FR<US 12-01 A 2 EUR"),
    ("DE>FR 12-01 A 2 EUR", "FR<DE 12-01 B 1 EUR"),
    ("DE>US 12-01 A 900 EUR", "US<DE 12-01 A 1000 USD"),
    ("DE>US 12-01 A 1000 USD 810", "US<DE 12-01 A 900 USD"),
  )
  with_books(sample_books([first, second]), () => {
    plain = run_close("ledger.csv")
    expect plain.exit_code == 1 and run_close("ledger.csv --tolerance 5") == plain
  })
}

test "mistakes that offset each other are kept, and stay in the saved matches" with scenarios {
  rows = ["DE>FR 12-30 A 500 EUR", "FR<DE 01-02 A 500 EUR", "FR<DE 12-01 B 500 EUR"]
  with_books(sample_books(rows), () => {
    plain = run_close("ledger.csv --matches plain --journal drafts")
    expect plain.exit_code == 1
    expect run_close("ledger.csv --tolerance 0 --matches matches --journal journal") == plain
    expect saved_rows("journal") == saved_rows("drafts")
    expect saved_rows("matches") == saved_rows("plain")
  })
}

test "an invoice in transit doesn't hide another that only the buyer has" with scenarios {
  rows = [
    "Berlin,Paris,receivable,2026-12-30,A,EUR,50000,",
    "Paris,Berlin,payable,2027-01-03,A,EUR,50000,",
    "Paris,Berlin,payable,2026-12-02,B,EUR,50000,",
    "Berlin,Boston,receivable,2026-12-03,B-1,USD,1000.00,917.00",
    "Boston,Berlin,payable,2026-12-04,B-1,USD,1000.00,",
  ]
  report = """
    Sister company balances at 2026-12-31
    Pairs that disagree: 1 of 2
    Within the tolerance of 5.00 EUR: 1, with a net difference of -3.00 EUR

    Receivable minus payable, in EUR at closing rates
    Seller  Buyer  Receivable    Payable  Difference  Exchange     Timing  Wrong sister  Disputed   One-sided  Rounding
    Berlin  Paris   50,000.00  50,000.00           -         -  50,000.00             -         -  -50,000.00         -
    Total           50,000.00  50,000.00           -         -  50,000.00             -         -  -50,000.00         -

    Disagreements in the original currency
    Seller  Buyer  Cause          Difference  Why
    Berlin  Paris  Timing      50,000.00 EUR  Entries dated after month end close the gap
                                                Berlin: 50,000.00 EUR on 2026-12-30, A (ledger.csv:2)
                                                Paris: 50,000.00 EUR on 2027-01-03, A (ledger.csv:3)
    Berlin  Paris  One-sided  -50,000.00 EUR  Only Paris has booked it
                                                Paris: 50,000.00 EUR on 2026-12-02, B (ledger.csv:4)

    Draft adjusting entries, where the books of the seller prevail
    Entry  Date        Company  Account                Sister      Debit     Credit       Memo
        1  2026-12-31  Paris    Intercompany payable   Berlin             50,000.00  EUR  Bridge month end
                                In transit             Berlin  50,000.00             EUR    50,000.00 EUR, A
        2  2027-01-01  Paris    Intercompany payable   Berlin  50,000.00             EUR  Reverse the month-end bridge
                                In transit             Berlin             50,000.00  EUR    50,000.00 EUR, A
        3  2026-12-31  Paris    Intercompany payable   Berlin  50,000.00             EUR  Follow the prevailing books
                                Intercompany suspense  Berlin             50,000.00  EUR    50,000.00 EUR, B
    """
  with_books(city_books(rows), () => {
    expect run_close("ledger.csv --tolerance 5") == reported(1, report)
  })
}

// FR has booked each of two invoices under the other one's seller.
const swapped: List<Text> = [
  "DE>FR 12-01 A 9 EUR",
  "FR<US 12-01 A 9 EUR",
  "US>FR 12-20 B 9 EUR 10",
  "FR<DE 12-20 B 9 EUR",
]

test "two pairs whose moves offset each other are both kept" with scenarios {
  with_books(sample_books(swapped.map(short => short[..])), () => {
    plain = run_close("ledger.csv --matches plain")
    expect plain.stdout.count("Move to the right sister") == 2
    expect run_close("ledger.csv --tolerance 0 --matches matches") == plain
    expect saved_rows("matches") == saved_rows("plain")
  })
}

test "a chain of moves is kept, whether or not one of its pairs has a difference" with scenarios {
  rows = swapped + [
    "US>FR 11-01 C 18 EUR 20",
    "FR<JP 11-01 C 18 EUR",
    "JP>FR 11-20 D 18 EUR 2936",
    "FR<US 11-20 D 18 EUR",
  ]
  seller = each("DE", "US", "JP")
  with_books(sample_books(rows.map(short => short[..])), () => {
    expect run_close("ledger.csv --tolerance 5") == run_close("ledger.csv")
    write_file("more", fixtures.header + fixtures.row("FR<{seller} 10-01 E 1 EUR"))
    plain = run_close("ledger.csv more")
    expect plain.stdout.count("Move to the right sister") == 4
    expect run_close("ledger.csv more --tolerance 5") == plain
  })
}

test "a pair with no difference keeps the bridge for an entry that's moved to it" with scenarios {
  with_books(sample_books(["FR<US 12-29 X 9 EUR", "DE>FR 01-02 A 9 EUR"]), () => {
    plain = run_close("ledger.csv")
    expect plain.stdout.contains("Bridge month end")
    expect run_close("ledger.csv --tolerance {each(5, 9)}") == plain
  })
}

// Mistakes that offset each other would seldom come up by chance. So each pair that isn't left open
// gets an old entry for each gap in an original currency, which takes that gap back.
fn with_offsets(rows: [Text], left_open: [(Name, Name)]) -> List<Text> {
  var all = copy rows
  for (pair, currency), gap in month_end_gaps(reconcile(rows, :seller).entries) {
    (seller, buyer) = (Name.all[pair.seller], Name.all[pair.buyer])
    if left_open.has((seller, buyer)) { continue }
    amount = "{currency.digits(gap)} {currency.code}"
    all.push(row("{buyer.text}<{seller.text} 06-01 OLD{all.size} {amount}"))
  }

  all
}

fn pairs_changed_by(draft: Draft) -> List<Pair> {
  draft.lines.filter_map(line => Pair.kept_by(draft.company, try line.account.side, line.sister))
}

// A plain model of the pairs to pass over, from the drafts without a tolerance.
fn passed_over_by_hand(plain: Close, limit: Amount) -> List<Pair> {
  corrected = plain.drafts
    .filter(draft => draft.purpose != :exchange)
    .flat_map(draft => pairs_changed_by(draft))
  plain.on_grid
    .filter(each => -limit <= each.row.difference <= limit and not corrected.has(each.pair))
    .map(each => each.pair)
}

data Trial {
  scribbles: List<Scribble>,
  sales: List<Sale>,
  agreed: List<Scribble>,  // Both companies book these, each at its own rate.
  left_open: List<(Name, Name)>,
  rule: Rule,
  search: Search,
  pick: u8,
}

// Returns the rows, their close without a tolerance, and their close with one. The tolerance is 0,
// or else one row's Difference or a cent less.
fn Trial.run(self) -> (List<Text>, Close, Close) {
  both_sides = @agreed.flat_map(each => {
    own = Scribble { ..each, lines: none }
    [own, Scribble { ..own, company: each.sister, sister: each.company, is_sale: not each.is_sale }]
  })

  rows = with_offsets(scribbled(@scribbles + both_sides) + story_of(@sales).rows, @left_open)
  plain = reconcile(rows, @rule, @search.options())
  var limits: List<Amount> = [0]
  for each in plain.on_grid {
    size = each.row.difference.abs()
    if size > 0 { limits.extend([size, size - 1]) }
  }

  limit = limits[@pick % limits.size]
  (rows, plain, Close(plain.group, plain.entries, @rule, @search.options(), limit))
}

test "a tolerance passes over the model's pairs, and leaves the others as they were" (
  trial: Trial,
) {
  (_, plain, close) = trial.run()
  passed = passed_over_by_hand(plain, close.tolerance else panic("a trial has a tolerance"))
  expect close.passed_over == plain.on_grid.filter(each => passed.has(each.pair))
  expect close.on_grid == plain.on_grid.filter(each => not passed.has(each.pair))
  expect close.pair_count == plain.pair_count

  // Both hold only if no draft changes a pair of each kind.
  kept = close.drafts
  expect kept == plain.drafts.filter(one => pairs_changed_by(one).any(pair => not passed.has(pair)))
  expect kept == plain.drafts.filter(one => pairs_changed_by(one).all(pair => not passed.has(pair)))
}

test "a tolerance hides nothing but exchange and rounding" (trial: Trial) {
  (_, plain, close) = trial.run()
  expect close.passed_over.all(each => each.row.causes.all(amount => amount == 0))
  expect causes(close) == causes(plain)
  expect close.drafts.filter(draft => draft.purpose != :exchange)
    == plain.drafts.filter(draft => draft.purpose != :exchange)
}

test "a tolerance hides no difference, and changes no warning or saved match" (trial: Trial) {
  (_, plain, close) = trial.run()
  (before, after) = (report.text(plain), report.text(close))
  if close.passed_over.is_empty() { expect after == before }
  net = if after.lines()[2].cut_text("a net difference of ").1 is some(amount) {
    whole(amount.trim_suffix(" EUR").replace(",", "").replace(".", ""))
  } else {
    0
  }

  expect total_difference(after) + net == total_difference(before)
  expect after.lines().filter(line => line.starts_with("Warning: "))
    == before.lines().filter(line => line.starts_with("Warning: "))
  expect trail.csv_text(close) == trail.csv_text(plain)
}

fn total_difference(printed: Str) -> Int {
  if printed_figures(printed, ["Total"]) is some(figures) { figures[2] } else { 0 }
}

test "posting the journal settles every original currency, under any tolerance" (trial: Trial) {
  (rows, _, close) = trial.run()
  expect month_end_gaps(reconcile(posted(rows, close.drafts), trial.rule).entries).is_empty()
}
