// Payments that only one of the two companies books under the invoice's reference.
import server/scenarios
import ../close { Close, posted, reconcile, usual }
import ../drafts { Rule }
import ../fixtures { row }
import ../grid
import ../ledger { Pair }
import ../main { city_books, reported, run_close, with_books }
import ../matching { matches }

// Both companies have booked invoice A.
fn paid(rows: [Str]) -> Text {
  invoice: List<Str> = ["DE>US 11-01 A 5 USD", "US<DE 11-02 A 5 USD"]
  matches(invoice + rows)
}

test "a payment that both companies quote isn't given to another of its amount" {
  (first, other, cause) = each(
    ("12-28", "12-30", "one_sided"),
    ("12-28", "01-03", "timing"),
    ("12-01", "01-03", "timing"),
  )
  expect paid(["US<DE {first} A -5 USD", "DE>US 12-30 A -5 USD", "US<DE {other} PAY -5 USD"])
    == "[0, 1, 2, 3] reference timing; [4] unmatched {cause}"
  expect paid(["US<FR 12-28 A -5 USD", "DE>US 12-30 A -5 USD", "US<DE 12-30 PAY -5 USD"])
    == "[0, 1] reference timing; [2, 3] reference wrong_sister; [4] unmatched one_sided"
}

test "the companies may take turns to quote a fee" {
  expect paid([
    "DE>US 11-15 A -2 USD",
    "US<DE 11-15 PAY1 -2 USD",
    "DE>US 12-15 PAY2 -2 USD",
    "US<DE 12-15 A -2 USD",
  ]) == "[0, 1] reference timing; [2, 3] amount_and_date timing; [4, 5] amount_and_date timing"
}

test "a correction is the last choice as a payment's partner" {
  rows: List<Str> = ["US<DE 11-03 A 1 USD", "US<DE 12-10 A -1 USD", "DE>US 12-12 PAY -1 USD"]
  expect paid(rows + ["US<DE 12-20 BANK -1 USD"])
    == "[0, 1, 2, 3] reference timing; [4, 5] amount_and_date timing"
  expect paid(rows)
    == "[0, 1] reference timing; [2] unmatched one_sided; [3, 4] amount_and_date timing"
}

test "a correction gives way to a younger payment that quotes another invoice" {
  expect paid([
    "US<DE 11-03 A 1 USD",
    "US<DE 12-10 A -1 USD",
    "DE>US 12-01 FEE 1 USD",
    "US<DE 12-02 FEE 1 USD",
    "US<DE 12-14 FEE -1 USD",
    "DE>US 12-15 PAY -1 USD",
    "US<DE 01-02 FEE 1 USD",
  ])
    == "[0, 1, 2, 3] reference timing; [4, 5] reference timing; [6, 7] amount_and_date timing; [8] unmatched timing"
}

test "a posted draft isn't given to next month's payment, nor an old bridge to any" {
  expect paid(["US<DE 11-03 A 5 USD", "US<DE 12-31 A -5 USD", "DE>US 01-02 PAY -5 USD"])
    == "[0, 1, 2, 3] reference timing; [4] unmatched timing"
  expect paid(["US<DE 11-30 A 5 USD", "US<DE 12-01 A -5 USD", "DE>US 12-02 PAY -5 USD"])
    == "[0, 1, 2, 3] reference timing; [4] unmatched one_sided"
}

test "a payment on month end is found, though next month's fee follows it like a reversal" {
  expect paid([
    "DE>US 12-31 A -5 USD",
    "US<DE {each("12-30", "01-02")} PAY -5 USD",
    "DE>US 01-01 A 5 USD",
  ]) == "[0, 1] reference timing; [2, 3] amount_and_date timing; [4] unmatched timing"
}

test "two invoices' corrections aren't taken for one payment" {
  expect paid([
    "US<DE 11-03 A 1 USD",
    "US<DE 12-10 A -1 USD",
    "DE>US 12-01 B 8 USD",
    "US<DE 12-02 B 7 USD",
    "DE>US 12-10 B -1 USD",
    "DE>US 12-20 C 9 USD",
  ]) == "[0, 1, 2, 3] reference timing; [4, 5, 6] reference timing; [7] unmatched one_sided"
}

test "a payment that's outside the window is left to its reference" {
  expect paid(["DE>US 12-01 A -5 USD", "US<DE 12-12 PAY -5 USD", "DE>US 01-02 A 5 USD"])
    == "[0, 1, 2, 4] reference timing; [3] unmatched one_sided"
}

test "a correction isn't the other half of a payment that only the sister quotes" {
  rows: List<Str> = ["US<DE 11-03 A 1 USD", "US<DE 12-10 A -1 USD", "DE>US 12-12 A -1 USD"]
  expect paid(rows + ["US<DE 12-13 PAY -1 USD"])
    == "[0, 1, 2, 3] reference timing; [4, 5] amount_and_date timing"
}

test "what looks like a bridge doesn't keep the sister's payment from a partner in the month" {
  rows: List<Str> = ["DE>US 12-30 A -2 USD", "US<DE 12-31 A -2 USD", "US<DE 01-01 A 2 USD"]
  expect paid(rows + ["US<DE 12-30 PAY -2 USD"])
    == "[0, 1, 3, 4] reference timing; [2, 5] amount_and_date timing"
}

test "an invoice on month end may be paid the next day, with both companies quoting it" {
  expect matches([
    "US<DE 12-15 A 5 USD",
    "DE>US 12-31 A 5 USD",
    "DE>US 01-01 A -5 USD",
    "US<DE 01-20 A -5 USD",
    "DE>US 01-20 PAY -5 USD",
  ]) == "[0, 1] reference timing; [2, 3] reference timing; [4] unmatched timing"
}

test "what looks like a draft or a bridge goes to a payment of the month, but not to next month's" {
  rows: List<Str> = ["DE>US 11-03 A 2 USD", "DE>US 12-31 A -2 USD"]
  fee: List<Str> = each([], ["DE>US 01-01 A 2 USD"])
  expect paid(rows + ["US<DE 12-30 PAY -2 USD"] + fee).contains("[3, 4] amount_and_date timing")
  expect paid(rows + ["US<DE 01-03 PAY -2 USD", "US<DE 11-01 B 9 USD"] + fee)
    .starts_with("[0, 1, 2, 3] reference timing; [4] unmatched timing")
}

test "a dispute that was corrected doesn't come back once it's paid" with scenarios {
  rows = [
    "Berlin,Paris,receivable,2026-11-03,INV-1,EUR,900,",
    "Paris,Berlin,payable,2026-11-04,INV-1,EUR,1000,",
    "Paris,Berlin,payable,2026-11-30,INV-1,EUR,-100,",
    "Paris,Berlin,payable,2026-12-15,INV-1,EUR,-900,",
    "Berlin,Paris,receivable,2026-12-16,PAY-7,EUR,-900,",
  ]
  report = """
    Sister company balances at 2026-12-31
    Pairs that disagree: 0 of 1

    Nothing to adjust.
    """
  with_books(city_books(rows), () => { expect run_close("ledger.csv") == reported(0, report) })
}

test "a bridged invoice whose payment is in transit is timing" with scenarios {
  rows = [
    "Berlin,Paris,receivable,2026-11-27,INV-1,EUR,100,",
    "Paris,Berlin,payable,2026-12-03,INV-1,EUR,100,",
    "Berlin,Paris,receivable,2026-12-30,INV-1,EUR,-100,",
    "Paris,Berlin,payable,2027-01-03,PAY-7,EUR,-100,",
    "Paris,Berlin,payable,2026-11-30,INV-1,EUR,100,",
    "Paris,Berlin,payable,2026-12-01,INV-1,EUR,-100,",
  ]
  report = """
    Sister company balances at 2026-12-31
    Pairs that disagree: 1 of 1

    Receivable minus payable, in EUR at closing rates
    Seller  Buyer  Receivable  Payable  Difference  Exchange   Timing  Wrong sister  Disputed  One-sided  Rounding
    Berlin  Paris           -   100.00     -100.00         -  -100.00             -         -          -         -
    Total                   -   100.00     -100.00         -  -100.00             -         -          -         -

    Disagreements in the original currency
    Seller  Buyer  Cause    Difference  Why
    Berlin  Paris  Timing  -100.00 EUR  Entries dated after month end close the gap (matched by amount and date only)
                                          Berlin: -100.00 EUR on 2026-12-30, INV-1 (ledger.csv:4)
                                          Paris: -100.00 EUR on 2027-01-03, PAY-7 (ledger.csv:5)

    Draft adjusting entries, where the books of the seller prevail
    Entry  Date        Company  Account               Sister   Debit  Credit       Memo
        1  2026-12-31  Paris    Intercompany payable  Berlin  100.00          EUR  Bridge month end
                                In transit            Berlin          100.00  EUR    100.00 EUR, INV-1
        2  2027-01-01  Paris    Intercompany payable  Berlin          100.00  EUR  Reverse the month-end bridge
                                In transit            Berlin  100.00          EUR    100.00 EUR, INV-1
    """
  with_books(city_books(rows), () => { expect run_close("ledger.csv") == reported(1, report) })
}

test "a bridged invoice doesn't keep its payment out of a batch" with scenarios {
  rows = [
    "Berlin,Paris,receivable,2026-11-27,INV-1,EUR,100,",
    "Paris,Berlin,payable,2026-12-03,INV-1,EUR,100,",
    "Berlin,Paris,receivable,2026-11-05,INV-2,EUR,5000,",
    "Paris,Berlin,payable,2026-11-05,INV-2,EUR,5000,",
    "Paris,Berlin,payable,2026-12-15,PAY-7,EUR,-5100,",
    "Berlin,Paris,receivable,2026-12-16,INV-1,EUR,-100,",
    "Berlin,Paris,receivable,2026-12-16,INV-2,EUR,-5000,",
    "Paris,Berlin,payable,2026-11-30,INV-1,EUR,100,",
    "Paris,Berlin,payable,2026-12-01,INV-1,EUR,-100,",
  ]
  report = """
    Sister company balances at 2026-12-31
    Pairs that disagree: 0 of 1

    Nothing to adjust.
    """
  with_books(city_books(rows), () => {
    expect run_close("ledger.csv --batches") == reported(0, report)
  })
}

test "next month's rent doesn't take back this month's payment" with scenarios {
  rows = [
    "Berlin,Paris,receivable,2026-12-01,RENT,EUR,100,",
    "Paris,Berlin,payable,2026-12-03,RENT,EUR,100,",
    "Paris,Berlin,payable,2026-12-15,PAY-7,EUR,-100,",
    "Berlin,Paris,receivable,2026-12-16,RENT,EUR,-100,",
    "Berlin,Paris,receivable,2027-01-02,RENT,EUR,100,",
  ]
  report = """
    Sister company balances at 2026-12-31
    Pairs that disagree: 0 of 1

    Nothing to adjust.
    """
  with_books(city_books(rows), () => { expect run_close("ledger.csv") == reported(0, report) })
}

test "an invoice that's paid before it's booked is timing" with scenarios {
  rows = [
    "Berlin,Paris,receivable,2026-12-10,INV-1,EUR,100,",
    "Paris,Berlin,payable,2026-12-15,PAY-7,EUR,-100,",
    "Berlin,Paris,receivable,2026-12-16,INV-1,EUR,-100,",
    "Paris,Berlin,payable,2027-01-04,INV-1,EUR,100,",
  ]
  report = """
    Sister company balances at 2026-12-31
    Pairs that disagree: 1 of 1

    Receivable minus payable, in EUR at closing rates
    Seller  Buyer  Receivable  Payable  Difference  Exchange  Timing  Wrong sister  Disputed  One-sided  Rounding
    Berlin  Paris           -  -100.00      100.00         -  100.00             -         -          -         -
    Total                   -  -100.00      100.00         -  100.00             -         -          -         -

    Disagreements in the original currency
    Seller  Buyer  Cause   Difference  Why
    Berlin  Paris  Timing  100.00 EUR  Entries dated after month end close the gap
                                         Berlin: 100.00 EUR on 2026-12-10, INV-1 (ledger.csv:2)
                                         Paris: 100.00 EUR on 2027-01-04, INV-1 (ledger.csv:5)

    Draft adjusting entries, where the books of the seller prevail
    Entry  Date        Company  Account               Sister   Debit  Credit       Memo
        1  2026-12-31  Paris    Intercompany payable  Berlin          100.00  EUR  Bridge month end
                                In transit            Berlin  100.00          EUR    100.00 EUR, INV-1
        2  2027-01-01  Paris    Intercompany payable  Berlin  100.00          EUR  Reverse the month-end bridge
                                In transit            Berlin          100.00  EUR    100.00 EUR, INV-1
    """
  with_books(city_books(rows), () => { expect run_close("ledger.csv") == reported(1, report) })
}

test "a correction gives way to a real payment, and a draft isn't next month's payment"
    with scenarios {
  rows = [
    "Berlin,Paris,receivable,2026-12-01,INV-1,EUR,900,",
    "Paris,Berlin,payable,2026-12-02,INV-1,EUR,1000,",
    "Paris,Berlin,payable,2026-12-10,INV-1,EUR,-100,",
    "Berlin,Paris,receivable,2026-11-02,INV-2,EUR,100,",
    "Paris,Berlin,payable,2026-11-03,INV-2,EUR,100,",
    "Paris,Berlin,payable,2026-12-14,INV-2,EUR,-100,",
    "Berlin,Paris,receivable,2026-12-15,PAY-7,EUR,-100,",
    "Berlin,Paris,receivable,2026-12-03,INV-3,EUR,500,",
    "Paris,Berlin,payable,2026-12-04,INV-3,EUR,570,",
    "Paris,Berlin,payable,2026-12-31,INV-3,EUR,-70,",
    "Berlin,Paris,receivable,2027-01-04,PAY-8,EUR,-70,",
  ]
  report = """
    Sister company balances at 2026-12-31
    Pairs that disagree: 0 of 1

    Nothing to adjust.
    """
  with_books(city_books(rows), () => { expect run_close("ledger.csv") == reported(0, report) })
}

// What one company makes of an invoice of 900, which the other books on 11-03.
type Past =
  | booked
  | split
  | netted
  | rebooked
  | corrected_up
  | corrected_down
  | corrected_duplicate
  | moved
  | bridged
  | bridged_by_sister
  | late
  | short
  | over
  | missing
  | twice
  | wrong_sister

// What's charged under the invoice's reference afterward, as with rent.
type Recurrence = once | one_next_month | other_next_month | both_next_month | both_this_month

// How the payment is booked: singly, or with another invoice's as a transfer and a day's lines.
type Remittance = single | lines_quote | transfer_quotes | transfer_quotes_the_other

table Dates      | days: (Str, Str) {
  last_month     | ("11-14", "11-15")
  this_month     | ("12-15", "12-16")
  near_month_end | ("12-29", "12-30")
  in_transit     | ("12-30", "01-03")
  next_month     | ("01-05", "01-06")
}

data PaidInvoice {
  past: Past,
  is_sellers_past: Bool,
  recurrence: Recurrence,
  remittance: Remittance,
  dates: Dates,
  is_whole: Bool,
  seller_quotes: Bool,
  quoter_is_first: Bool,
  other_is_blank: Bool,
}

fn PaidInvoice.charges(self) -> List<Text> {
  (one, other) = if @is_sellers_past { ("FR<DE", "DE>FR") } else { ("DE>FR", "FR<DE") }
  wrong = "{other[..3]}US"
  past: List<(Str, Str, Int)> = match @past {
    :booked => [(other, "11-04", 900)]
    :split => [(other, "11-04", 200), (other, "11-05", 700)]
    :netted => [(one, "11-06", -70), (other, "11-07", 830)]
    :rebooked => [(other, "11-01", 900), (other, "11-02", -900), (other, "11-03", 900)]
    :corrected_up => [(other, "11-04", 800), (other, "11-30", 100)]
    :corrected_down => [(other, "11-04", 1000), (other, "11-30", -100)]
    :corrected_duplicate => [(other, "11-04", 900), (other, "11-05", 900), (other, "11-30", -900)]
    :moved => [(wrong, "11-04", 900), (wrong, "11-30", -900), (other, "11-30", 900)]
    :bridged => [(other, "11-30", 900), (other, "12-01", -900), (other, "12-03", 900)]
    :bridged_by_sister => [(one, "11-30", -900), (one, "12-01", 900), (other, "12-03", 900)]
    :late => [(other, "01-04", 900)]
    :short => [(other, "11-04", 893)]
    :over => [(other, "11-04", 907)]
    :missing => []
    :twice => [(other, "11-04", 900), (other, "11-05", 900)]
    :wrong_sister => [(wrong, "11-04", 900)]
  }

  again: List<(Str, Str, Int)> = match @recurrence {
    :once => []
    :one_next_month => [(one, "01-02", 900)]
    :other_next_month => [(other, "01-02", 900)]
    :both_next_month => [(one, "01-02", 900), (other, "01-07", 900)]
    :both_this_month => [(one, "12-20", 900), (other, "12-21", 900)]
  }

  rows = (past + again).map(((books, day, amount)) => row("{books} {day} INV1 {amount} EUR"))
  rows + ["{one} 11-03 INV1 900", "DE>FR 11-05 INV2 5000", "FR<DE 11-05 INV2 5000"].map(
    short => row("{short} EUR")
  )
}

// Returns all the rows. Where the payment would quote INV1, it has `quoted` as its reference.
fn PaidInvoice.rows(self, quoted: Str) -> List<Text> {
  (quoter, other) = if @seller_quotes { ("DE>FR", "FR<DE") } else { ("FR<DE", "DE>FR") }
  (first, second) = @dates.days
  quoting = "{quoter} {if @quoter_is_first { first } else { second }}"
  silent = "{other} {if @quoter_is_first { second } else { first }}"
  own = if @other_is_blank { "-" } else { "PAY7" }
  amount = if @is_whole { -900 } else { -400 }
  lines: List<Text> = ["{quoting} {quoted} {amount}", "{quoting} INV2 -5000"]
  payment: List<Text> = match @remittance {
    :single => [lines[0], "{silent} {own} {amount}"]
    :lines_quote => lines + ["{silent} {own} {amount - 5000}"]
    :transfer_quotes_the_other => lines + ["{silent} INV2 {amount - 5000}"]
    :transfer_quotes => [
      "{quoting} {quoted} {amount - 5000}",
      "{silent} {own} {amount + 50}",
      "{silent} {own} -5050",
    ]
  }

  @charges() + payment.map(short => row("{short} EUR"))
}

fn grid_of(close: Close) -> List<(Pair, grid.Row)> {
  close.on_grid.map(each => (each.pair, each.row))
}

test "a payment that only one company quotes gives the grid that it would if neither did" (
  invoice: PaidInvoice,
  batches: Bool,
) {
  options = matching.Options { ..usual, batches: batches or invoice.remittance != :single }
  expect grid_of(reconcile(invoice.rows("INV1"), :seller, options))
    == grid_of(reconcile(invoice.rows("BANK"), :seller, options))
}

test "a month with such a payment has nothing to adjust once its drafts are posted" (
  invoice: PaidInvoice,
  rule: Rule,
  batches: Bool,
) {
  options = matching.Options { ..usual, batches: batches or invoice.remittance != :single }
  rows = invoice.rows("INV1")
  expect reconcile(posted(rows, reconcile(rows, rule, options).drafts), rule, options).drafts == []
}
