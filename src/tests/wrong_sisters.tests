// When an entry is found under another sister.
import server/scenarios
import ../main { city_books, reported, run_close, with_books }
import ../matching { matches }

test "an entry is found under another sister, whichever side named the wrong one" {
  expect matches(["DE>US 12-01 A 5 USD", "{each("US<FR", "FR<DE")} 12-30 A 5 USD"])
    == "[0, 1] reference wrong_sister"
  expect matches(["DE>US 12-11 A 5 USD", "US<FR {each("12-01", "12-21")} X 5 USD"])
    == "[0, 1] amount_and_date wrong_sister"
}

test "the search under other sisters keeps to the window" {
  rows = ["DE>US 12-11 A 5 USD", "US<FR 12-14 X 5 USD"]
  expect matches(rows, window: 3) == "[0, 1] amount_and_date wrong_sister"
  expect matches(rows, window: 2) == "[0] unmatched one_sided; [1] unmatched one_sided"
}

test "a near date under another sister outranks a far one with no reference" {
  expect matches(["DE>US 12-11 - 5 USD", "US<FR 12-11 - 5 USD", "US<DE 11-01 - 5 USD"])
    == "[0, 1] amount_and_date wrong_sister; [2] unmatched one_sided"
}

test "entries of other pairs need a company, an amount and some other evidence in common" {
  other = each(
    "JP<FR 12-11 A 5 USD",
    "DE<US 12-11 A 5 USD",
    "DE>FR 12-11 A 5 USD",
    "US<FR 12-11 A 6 USD",
    "US<FR 12-11 A 5 EUR",
    "US<FR 12-22 X 5 USD",
    "US<FR 11-30 X 5 USD",
  )
  expect matches(["DE>US 12-11 A 5 USD", other])
    == "[0] unmatched one_sided; [1] unmatched one_sided"
}

test "with two candidates, no sister is guessed" {
  rival = each("US<JP", "JP<DE", "JP>US")
  expect matches(["DE>US 12-01 A 5 USD", "US<FR 12-01 A 5 USD", "{rival} 12-01 A 5 USD"])
    == "[0] unmatched one_sided; [1] unmatched one_sided; [2] unmatched one_sided"
}

test "only leftovers are searched for" {
  expect matches(["DE>US 12-01 A 5 USD", "US<FR 12-01 A 5 USD", "US<DE 12-20 A 5 USD"])
    == "[0, 2] reference timing; [1] unmatched one_sided"
}

test "a reference under another sister outranks an equal amount under the right one" {
  expect matches(["DE>US 12-01 A 5 USD", "US<FR 12-01 A 5 USD", "US<DE 12-01 B 5 USD"])
    == "[0, 1] reference wrong_sister; [2] unmatched one_sided"
}

test "a fee that's disputed by two sisters isn't taken for a mix-up between them" {
  expect matches([
    "DE>US 12-01 FEE 100 EUR",
    "US<DE 12-01 FEE 90 EUR",
    "DE>FR 12-01 FEE 110 EUR",
    "FR<DE 12-01 FEE 100 EUR",
  ]) == "[0, 1] reference disputed; [2, 3] reference disputed"
}

test "an entry that's found by amount and date is moved as booked, and then revalued"
    with scenarios {
  rows = [
    "Berlin,Paris,receivable,2026-12-10,S-1,USD,1000.00,910.00",
    "Boston,Berlin,payable,2026-12-14,AP-88,USD,1000.00,",
    "Berlin,Paris,receivable,2026-11-02,,EUR,60,",
    "Paris,Berlin,payable,2026-12-21,,EUR,60,",
  ]
  report = """
    Sister company balances at 2026-12-31
    Pairs that disagree: 2 of 2

    Receivable minus payable, in EUR at closing rates
    Seller  Buyer   Receivable  Payable  Difference  Exchange  Timing  Wrong sister  Disputed  One-sided  Rounding
    Berlin  Paris       970.00    60.00      910.00    -10.00       -        920.00         -          -         -
    Berlin  Boston           -   920.00     -920.00         -       -       -920.00         -          -         -
    Total               970.00   980.00      -10.00    -10.00       -             -         -          -         -

    Disagreements in the original currency
    Seller  Buyer   Cause            Difference  Why
    Berlin  Paris   Wrong sister   1,000.00 USD  Berlin named Paris in place of Boston (matched by amount and date only)
                                                   Berlin: 1,000.00 USD on 2026-12-10, S-1 (ledger.csv:2)
                                                   Boston: 1,000.00 USD on 2026-12-14, AP-88 (ledger.csv:3)
    Berlin  Boston  Wrong sister  -1,000.00 USD  Berlin named Paris in place of Boston (matched by amount and date only)
                                                   Berlin: 1,000.00 USD on 2026-12-10, S-1 (ledger.csv:2)
                                                   Boston: 1,000.00 USD on 2026-12-14, AP-88 (ledger.csv:3)

    Draft adjusting entries, where the books of the seller prevail
    Entry  Date        Company  Account                  Sister   Debit  Credit       Memo
        1  2026-12-31  Berlin   Intercompany receivable  Paris           910.00  EUR  Move to the right sister
                                Intercompany receivable  Boston  910.00          EUR    1,000.00 USD, S-1
        2  2026-12-31  Berlin   Intercompany receivable  Boston   10.00          EUR  Revalue to the closing rate
                                Exchange gain or loss    Boston           10.00  EUR    the balance in USD
    """
  with_books(city_books(rows), () => { expect run_close("ledger.csv") == reported(1, report) })
}
