// Closing again once the drafts are posted, and recognizing the bridges among them.
import server/scenarios
import ../close { batched, causes, month_end_gaps, posted, reconcile, usual }
import ../drafts { Rule }
import ../fixtures { entries_of, january, row }
import ../ledger { Entry, Pair, Side }
import ../main { city_books, reported, run_close, with_books }
import ../matching { matches }
import ../money { Amount }
import ../report
import ./scribbles { Scribble, Search, Span, scribbled }
import ./stories { Naming, Sale, story_of }

test "posting the journal settles any ledgers" (
  scribbles: List<Scribble>,
  rule: Rule,
  search: Search,
) {
  rows = scribbled(scribbles)
  close = reconcile(rows, rule, search.options())
  expect report.text(close).contains("Nothing to adjust") == close.drafts.is_empty()

  after = reconcile(posted(rows, close.drafts), rule, search.options())
  expect month_end_gaps(after.entries).is_empty()

  // Each side may round two foreign balances, by up to half a cent each.
  expect after.on_grid.all(each => each.row.difference.abs() <= 2)
}

test "once planted slips are mended, a second run drafts nothing" (sales: List<Sale>, rule: Rule) {
  rows = story_of(sales).rows
  expect reconcile(posted(rows, reconcile(rows, rule).drafts), rule).drafts == []
}

test "a wrong sister whose partner is late is mended in one run" {
  rows = ["FR<US 12-29 X 9 EUR", "DE>FR 01-02 A 9 EUR"].map(short => row(short))
  rule = each(Rule.all)
  expect reconcile(posted(rows, reconcile(rows, rule).drafts), rule).drafts == []
}

test "a move and its bridge are mended in one run, though both have one reference" {
  rows = ["FR<US 12-30 A1 700 EUR", "DE>FR 01-02 A1 700 EUR"].map(short => row(short))
  rule = each(Rule.all)
  expect reconcile(posted(rows, reconcile(rows, rule).drafts), rule).drafts == []
}

test "a month whose move and bridges are posted has nothing to adjust" with scenarios {
  rows = [
    "Paris,Boston,payable,2026-12-30,A1,EUR,700,",
    "Berlin,Paris,receivable,2027-01-02,A1,EUR,700,",
    "Paris,Boston,payable,2026-12-31,A1,EUR,-700,",
    "Paris,Berlin,payable,2026-12-31,A1,EUR,700,",
    "Berlin,Paris,receivable,2026-12-31,A1,EUR,700,",
    "Berlin,Paris,receivable,2027-01-01,A1,EUR,-700,",
    "Paris,Berlin,payable,2026-12-30,R,EUR,-100,",
    "Paris,Berlin,payable,2026-12-30,R,EUR,-200,",
    "Berlin,Paris,receivable,2027-01-02,R,EUR,-300,",
    "Paris,Berlin,payable,2026-12-31,R,EUR,300,",
    "Paris,Berlin,payable,2027-01-01,R,EUR,-300,",
  ]
  report = """
    Sister company balances at 2026-12-31
    Pairs that disagree: 0 of 2
    Warning: Boston has no entries up to month end, though others name it. Is its ledger missing?

    Nothing to adjust.
    """
  with_books(city_books(rows), () => {
    expect run_close("ledger.csv", rule: "buyer") == reported(0, report)
  })
}

// Each side's balance in each original currency, and its book amount. Zeros are left out.
fn balances(entries: [Entry]) -> Map<(Pair, Side, Text), (Amount, Amount)> {
  var sums = Map<(Pair, Side, Text), (Amount, Amount)>()
  for entry in entries {
    edit sum = sums.get_or_insert((entry.pair, entry.side, entry.original.currency.code), (0, 0))
    sum = (sum.0 + entry.original.amount, sum.1 + entry.booked.amount)
  }

  sums.retain((_, sum) => sum != (0, 0))
  sums
}

test "the journal's bridges leave nothing behind on the next day" (
  scribbles: List<Scribble>,
  rule: Rule,
  search: Search,
) {
  close = reconcile(scribbled(scribbles), rule, search.options())
  bridges = close.drafts.filter(draft => draft.lines.any(line => line.account == :in_transit))
  lines = entries_of(posted([], bridges).map(each => each[..]))
  timing = close.on_grid.sum(each => each.findings.count(one => one.cause == :timing))
  expect lines.count(line => "{line.date}" == "2026-12-31") == timing
  expect lines.count(line => "{line.date}" == "2027-01-01") == timing
  expect balances(lines).is_empty()
}

test "one bridge for two lines is mended in one run" {
  rows = ["FR<DE 12-30 R -100 EUR", "FR<DE 12-30 R -200 EUR", "DE>FR 01-02 R -300 EUR"].map(
    short => row(short)
  )
  rule = each(Rule.all)
  expect reconcile(posted(rows, reconcile(rows, rule).drafts), rule).drafts == []
}

test "a posted bridge joins the match that it bridges, if it has that match's reference and gap" {
  rows: List<Str> = ["US<DE 12-30 R -1 USD", "US<DE 12-30 R -2 USD", "DE>US 01-02 R -3 USD"]
  expect matches(rows + ["US<DE 12-31 R 3 USD", "US<DE 01-01 R -3 USD"])
    == "[0, 1, 2, 3, 4] bridge timing"
  expect matches(rows + ["US<DE 12-31 X 3 USD", "US<DE 01-01 X -3 USD"])
    == "[0, 1, 2] reference timing; [3, 4] reversal timing"
}

test "a payment on month end and the next day's fee aren't taken for a bridge" {
  expect matches([
    "DE>US 12-01 FEE 5 USD",
    "DE>US 12-31 FEE -5 USD",
    "US<DE 12-30 FEE -5 USD",
    "US<DE 01-04 FEE 5 USD",
    "DE>US 01-01 FEE 5 USD",
  ]) == "[0, 3] reference timing; [1, 2] reference timing; [4] unmatched timing"
}

test "a posted bridge hides no rebooking" {
  found = matches(
    [
      "US<DE 12-24 A 2 EUR",
      "US<DE 12-24 A -2 EUR",
      "US<DE 01-20 A 2 EUR",
      "US<DE 12-01 A 1 USD",
      "US<DE 12-24 A -2 USD",
      "US<DE 12-31 A 2 USD",
      "US<DE 12-31 A 3 USD",
      "US<DE 01-01 A -2 USD",
      "DE>US 11-20 A 2 USD",
      "DE>US 12-01 A 2 USD",
      "DE>US 01-01 A -2 USD",
      "DE>US 12-24 A 1 EUR",
      "DE>US 12-31 A 2 EUR",
    ],
    transit: 1,
    window: 1,
  )
  expect found.starts_with("[0, 1] reversal timing")
}

test "a posted bridge finds its batch" with scenarios {
  rows = [
    "Berlin,Paris,receivable,2026-11-02,A1,EUR,100,",
    "Berlin,Paris,receivable,2026-11-03,A2,EUR,200,",
    "Berlin,Paris,receivable,2026-11-04,A3,EUR,450,",
    "Paris,Berlin,payable,2026-11-05,A1,EUR,100,",
    "Paris,Berlin,payable,2026-11-05,A2,EUR,200,",
    "Paris,Berlin,payable,2026-11-05,A3,EUR,450,",
    "Paris,Berlin,payable,2026-12-30,A2,EUR,-200,",
    "Paris,Berlin,payable,2026-12-30,A1,EUR,-100,",
    "Berlin,Paris,receivable,2027-01-04,BANK-9,EUR,-300,",
    "Paris,Berlin,payable,2026-12-31,A2,EUR,300,",
    "Paris,Berlin,payable,2027-01-01,A2,EUR,-300,",
  ]
  report = """
    Sister company balances at 2026-12-31
    Pairs that disagree: 0 of 1

    Nothing to adjust.
    """
  with_books(city_books(rows), () => {
    expect run_close("ledger.csv --batches") == reported(0, report)
  })
}

test "a bridge finds a batch of both signs on its own day, and one that has no reference" {
  (day, [a, b, c], last) = each(("12-31", ["A", "B", "C"], 5), ("12-30", ["-", "-", "-"], -1))
  rows = [
    "FR<DE {day} {a} -7 EUR",
    "FR<DE {day} {b} -2 EUR",
    "FR<DE {day} {c} {last} EUR",
    "DE>FR 01-04 BANK {last - 9} EUR",
  ].map(short => row(short))
  bridged = posted(rows, reconcile(rows, :seller, batched).drafts)
  again = reconcile(bridged, :seller, batched)
  expect causes(again) == [] and again.drafts == []
  expect causes(reconcile(bridged, :seller, batched, january)) == []
}

// A sale or a payment that one company books before month end, and the other after it.
data Crossing {
  is_payment: Bool,
  is_sellers_first: Bool,
  naming: Naming,
  first: Half,
  second: Half,
}

data Half { lines: Layout, is_on_the_edge: Bool, names_wrong_sister: Bool }
type Layout = one | two | netted

fn Half.rows(self, is_sellers: Bool, days: (Str, Str), reference: Str, total: Int) -> List<Text> {
  books = match (is_sellers, @names_wrong_sister) {
    (true, false) => "DE>FR"
    (true, true) => "DE>US"
    (false, false) => "FR<DE"
    (false, true) => "FR<JP"
  }

  amounts: List<Int> = match @lines {
    :one => [total]
    :two => [total / 4, total - total / 4]
    :netted => [total / 4, total, -total / 4]
  }

  day = if @is_on_the_edge { days.0 } else { days.1 }
  amounts.map(amount => row("{books} {day} {reference} {amount} EUR"))
}

test "whatever crosses month end has nothing to adjust once its drafts are posted" (
  crossing: Crossing,
  rule: Rule,
  batches: Bool,
) {
  Crossing { is_payment, is_sellers_first, naming, first, second } = crossing
  (own, other) = match naming {
    :agreed => ("R", "R")
    :own => ("R", "X")
    :blank => ("-", "-")
  }

  total = if is_payment { -700 } else { 700 }
  rows = first.rows(is_sellers_first, ("12-31", "12-30"), own, total)
    + second.rows(not is_sellers_first, ("01-01", "01-02"), other, total)
  options = matching.Options { ..usual, batches }
  drafts = reconcile(rows, rule, options).drafts

  // Halves that weren't matched are one-sided, and their drafts can match by chance (README.md).
  if drafts.any(draft => draft.purpose is :one_sided | :disputed) { return }
  expect reconcile(posted(rows, drafts), rule, options).drafts == []
}

test "an accrual that both sides reversed isn't taken for a bridge" {
  expect matches([
    "DE>US 11-30 A 5 USD",
    "DE>US 12-01 A -5 USD",
    "US<DE 11-30 X 5 USD",
    "US<DE 12-01 Y -5 USD",
    "DE>US 12-20 B 5 USD",
  ]) == "[0, 2] amount_and_date timing; [1, 3] amount_and_date timing; [4] unmatched one_sided"
}

test "an old bridge doesn't hide what became of its entry" {
  (arrived, verdict) = each(
    ("US<DE 12-02 A 4 USD", "reference disputed"),
    ("US<FR 12-02 A 5 USD", "reference wrong_sister"),
  )
  expect matches(["DE>US 11-29 A 5 USD", "US<DE 11-30 A 5 USD", "US<DE 12-01 A -5 USD", arrived])
    == "[0, 3] {verdict}; [1, 2] reversal timing"
}

test "last month's bridge doesn't keep a transfer from its batch" with scenarios {
  rows = [
    "Berlin,Paris,receivable,2026-11-02,A1,EUR,100,",
    "Berlin,Paris,receivable,2026-11-03,A2,EUR,200,",
    "Berlin,Paris,receivable,2026-11-04,A3,EUR,450,",
    "Paris,Berlin,payable,2026-11-05,A1,EUR,100,",
    "Paris,Berlin,payable,2026-11-05,A2,EUR,200,",
    "Paris,Berlin,payable,2026-11-05,A3,EUR,450,",
    "Paris,Berlin,payable,2026-12-30,PAY-1,EUR,-300,",
    "Berlin,Paris,receivable,2026-12-31,PAY-1,EUR,-300,",
    "Berlin,Paris,receivable,2027-01-01,PAY-1,EUR,300,",
    "Berlin,Paris,receivable,2027-01-01,A1,EUR,-100,",
    "Berlin,Paris,receivable,2027-01-01,A2,EUR,-200,",
  ]
  report = """
    Sister company balances at 2027-01-31
    Pairs that disagree: 0 of 1

    Nothing to adjust.
    """
  with_books(city_books(rows, ["2027-01-31,USD,0.92"]), () => {
    expect run_close("ledger.csv --batches", rule: "buyer", month: "2027-01") == reported(0, report)
  })
}

// Whether a sale is paid in January, and then under what references.
type Payment = unpaid | unrelated | seller_cites_sale | buyer_cites_sale

test "posting the bridges doesn't change next month's causes" (
  sales: List<(Sale, Payment)>,
  rule: Rule,
  transit: Span,
) {
  var rows = story_of(sales.map(each => each.0)).rows
  drafts = reconcile(rows, rule, matching.Options { ..usual, transit: transit.days }).drafts
  bridges = drafts.filter(draft => draft.purpose is :timing | :timing_reversal)
  for number, (sale, payment) in sales {
    if sale.seller == sale.buyer or sale.slip != :late or payment == :unpaid { continue }
    received = if payment == :seller_cites_sale { "R{number}" } else { "BANK{number}" }
    paid = if payment == :buyer_cites_sale { "R{number}" } else { "PAY{number}" }
    money = "{-1000 * (number + 1)} {sale.code.text}"
    rows.push(row("{sale.sellers_books()} 01-09 {received} {money}"))
    rows.push(row("{sale.buyers_books()} 01-08 {paid} {money}"))
  }

  expect causes(reconcile(posted(rows, bridges), :seller, month: january))
    == causes(reconcile(rows, :seller, month: january))
}
