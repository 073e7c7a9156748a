// An entry that's reversed and then booked again, and how that's told from a payment.
import server/scenarios
import ../close { causes, reconcile }
import ../fixtures { row }
import ../main { city_books, reported, run_close, with_books }
import ../matching { matches }
import ./reversals { are_opposites, with_reversals }
import ./scribbles { Code, Day, Name, Scribble, Search }
import ./stories { Sale, story_of }

test "a rebooking may all be on one day, or end on the month's last" {
  (opposite, new) = each(("04", "04"), ("04", "31"), ("31", "31"))
  expect matches([
    "DE>US 12-01 A 100 USD",
    "US<DE 12-{new} A {each("95 USD", "100 EUR")}",
    "US<DE 12-{opposite} A -90 USD",
    "US<DE 12-04 A 90 USD",
  ]) == "[0, 1] reference disputed; [2, 3] reversal timing"
}

test "an opposite that isn't between an entry and a new one is taken for a payment" {
  (first, opposite, new) = each(("11", "10", "12"), ("04", "10", "09"))
  expect matches([
    "DE>US 12-01 A 100 USD",
    "US<DE 12-{first} A 90 USD",
    "US<DE 12-{opposite} A -90 USD",
    "US<DE 12-{new} A 95 USD",
  ]) == "[0, 1, 3] reference disputed; [2] unmatched one_sided"
}

test "a new entry has to be in the month, in the same books and under the same reference" {
  new = each("US<DE 01-01 A", "US<DE 12-20 B", "US<JP 12-20 A", "US>DE 12-20 A")
  expect matches([
    "DE>US 12-01 A 100 USD",
    "US<DE 12-04 A 90 USD",
    "US<DE 12-04 A -90 USD",
    "{new} 95 USD",
  ]).starts_with("[0, 1] reference disputed; [2] unmatched one_sided; [3] unmatched")
}

test "there's no rebooking without a reference" {
  expect matches([
    "DE>US 12-01 - 90 USD",
    "US<DE 12-04 - 90 USD",
    "US<DE 12-10 - -90 USD",
    "US<DE 12-10 - 95 USD",
  ]) == "[0, 1] amount_and_date timing; [2] unmatched one_sided; [3] unmatched one_sided"
}

test "an entry that the sister has too, even next month, isn't a new one" {
  expect matches([
    "DE>US 12-01 A 90 USD",
    "US<DE 12-04 A 90 USD",
    "US<DE 12-10 A -90 USD",
    "US<DE 12-20 A 95 USD",
    "DE>US {each("12-21", "01-02")} A 95 USD",
  ]) == "[0, 1] reference timing; [2] unmatched one_sided; [3, 4] reference timing"
}

test "an opposite whose partner is next month's is no reversal" {
  expect matches([
    "DE>US 12-01 A 100 USD",
    "US<DE 12-04 A 90 USD",
    "US<DE 12-30 A -90 USD",
    "US<DE 12-30 A 95 USD",
    "DE>US 01-02 BANK -90 USD",
  ]) == "[0, 1, 3] reference disputed; [2, 4] amount_and_date timing"
}

test "each opposite takes back the oldest entry that still stands" {
  expect matches([
    "DE>US 12-01 A 100 USD",
    "US<DE 12-04 A 90 USD",
    "US<DE 12-05 A -90 USD",
    "US<DE 12-05 A 90 USD",
    "US<DE 12-06 A -90 USD",
    "US<DE 12-06 A 90 USD",
  ]) == "[0, 5] reference disputed; [1, 2] reversal timing; [3, 4] reversal timing"
}

test "an entry that was canceled is no other's new entry" {
  expect matches([
    "DE>US 12-01 A 100 USD",
    "US<DE 12-04 A 90 USD",
    "US<DE 12-04 A -90 USD",
    "US<DE 12-04 A 90 USD",
    "US<DE 12-04 A -90 USD",
  ]) == "[0, 3] reference disputed; [1, 2] reversal timing; [4] unmatched one_sided"
  expect matches([
    "DE>US 11-01 A 100 USD",
    "US<DE 11-04 A 90 USD",
    "US<DE 11-10 A -90 USD",
    "US<DE 11-30 A 95 USD",
    "US<DE 12-01 A -95 USD",
  ]) == "[0, 1] reference disputed; [2] unmatched one_sided; [3, 4] reversal timing"
}

test "an invoice that's rebooked twice is one dispute, though the sister has the first amount" {
  expect matches([
    "DE>US 12-01 A 90 USD",
    "US<DE 12-04 A 90 USD",
    "US<DE 12-05 A -90 USD",
    "US<DE 12-06 A 90 USD",
    "US<DE 12-07 A -90 USD",
    "US<DE 12-08 A 95 USD",
  ]) == "[0, 5] reference disputed; [1, 2] reversal timing; [3, 4] reversal timing"
}

test "an opposite that's reversed next month leaves its entry to the one that's left over" {
  expect matches([
    "DE>US 12-01 A 100 USD",
    "US<DE 12-04 A 90 USD",
    "US<DE 12-05 A -90 USD",
    "US<DE 12-06 A -90 USD",
    "US<DE 12-08 A 95 USD",
    "US<DE 01-08 A 90 USD",
  ]) == "[0, 4] reference disputed; [1, 3] reversal timing; [2, 5] reversal timing"
}

test "an invoice that's reversed and rebooked is one dispute" with scenarios {
  rows = [
    "Berlin,Paris,receivable,2026-12-03,INV-1,EUR,100.00,",
    "Paris,Berlin,payable,2026-12-04,INV-1,EUR,90.00,",
    "Paris,Berlin,payable,2026-12-10,INV-1,EUR,-90.00,",
    "Paris,Berlin,payable,2026-12-10,INV-1,EUR,95.00,",
  ]
  report = """
    Sister company balances at 2026-12-31
    Pairs that disagree: 1 of 1

    Receivable minus payable, in EUR at closing rates
    Seller  Buyer  Receivable  Payable  Difference  Exchange  Timing  Wrong sister  Disputed  One-sided  Rounding
    Berlin  Paris      100.00    95.00        5.00         -       -             -      5.00          -         -
    Total              100.00    95.00        5.00         -       -             -      5.00          -         -

    Disagreements in the original currency
    Seller  Buyer  Cause     Difference  Why
    Berlin  Paris  Disputed    5.00 EUR  The same reference, but another amount or currency
                                           Berlin: 100.00 EUR on 2026-12-03, INV-1 (ledger.csv:2)
                                           Paris: 95.00 EUR on 2026-12-10, INV-1 (ledger.csv:5)

    Draft adjusting entries, where the books of the seller prevail
    Entry  Date        Company  Account                Sister  Debit  Credit       Memo
        1  2026-12-31  Paris    Intercompany payable   Berlin           5.00  EUR  Take the prevailing amount
                                Intercompany suspense  Berlin   5.00          EUR    5.00 EUR, INV-1
    """
  with_books(city_books(rows), () => { expect run_close("ledger.csv") == reported(1, report) })
}

test "a rebooking is one dispute even if the sister has the first amount" with scenarios {
  rows = [
    "Berlin,Paris,receivable,2026-12-03,INV-2,EUR,500.00,",
    "Berlin,Paris,receivable,2026-12-14,INV-2,EUR,-500.00,",
    "Berlin,Paris,receivable,2026-12-15,INV-2,EUR,450.00,",
    "Paris,Berlin,payable,2026-12-04,inv2,EUR,500.00,",
  ]
  report = """
    Sister company balances at 2026-12-31
    Pairs that disagree: 1 of 1

    Receivable minus payable, in EUR at closing rates
    Seller  Buyer  Receivable  Payable  Difference  Exchange  Timing  Wrong sister  Disputed  One-sided  Rounding
    Berlin  Paris      450.00   500.00      -50.00         -       -             -    -50.00          -         -
    Total              450.00   500.00      -50.00         -       -             -    -50.00          -         -

    Disagreements in the original currency
    Seller  Buyer  Cause     Difference  Why
    Berlin  Paris  Disputed  -50.00 EUR  The same reference, but another amount or currency
                                           Berlin: 450.00 EUR on 2026-12-15, INV-2 (ledger.csv:4)
                                           Paris: 500.00 EUR on 2026-12-04, inv2 (ledger.csv:5)

    Draft adjusting entries, where the books of the buyer prevail
    Entry  Date        Company  Account                  Sister  Debit  Credit       Memo
        1  2026-12-31  Berlin   Intercompany receivable  Paris   50.00          EUR  Take the prevailing amount
                                Intercompany suspense    Paris           50.00  EUR    50.00 EUR, inv2
    """
  with_books(city_books(rows), () => {
    expect run_close("ledger.csv", rule: "buyer") == reported(1, report)
  })
}

test "an invoice may be rebooked in another currency" with scenarios {
  rows = [
    "Berlin,Boston,receivable,2026-12-03,INV-3,EUR,100.00,",
    "Boston,Berlin,payable,2026-12-04,INV-3,USD,100.00,",
    "Boston,Berlin,payable,2026-12-10,INV-3,USD,-100.00,",
    "Boston,Berlin,payable,2026-12-10,INV-3,EUR,92.00,100.00",
  ]
  report = """
    Sister company balances at 2026-12-31
    Pairs that disagree: 1 of 1

    Receivable minus payable, in EUR at closing rates
    Seller  Buyer   Receivable  Payable  Difference  Exchange  Timing  Wrong sister  Disputed  One-sided  Rounding
    Berlin  Boston      100.00    92.00        8.00         -       -             -      8.00          -         -
    Total               100.00    92.00        8.00         -       -             -      8.00          -         -

    Disagreements in the original currency
    Seller  Buyer   Cause     Difference  Why
    Berlin  Boston  Disputed    8.00 EUR  The same reference, but another amount or currency
                                            Berlin: 100.00 EUR on 2026-12-03, INV-3 (ledger.csv:2)
                                            Boston: 92.00 EUR on 2026-12-10, INV-3 (ledger.csv:5)

    Draft adjusting entries, where the books of the seller prevail
    Entry  Date        Company  Account                Sister  Debit  Credit       Memo
        1  2026-12-31  Boston   Intercompany payable   Berlin           8.70  USD  Take the prevailing amount
                                Intercompany suspense  Berlin   8.70          USD    8.00 EUR, INV-3
    """
  with_books(city_books(rows), () => { expect run_close("ledger.csv") == reported(1, report) })
}

test "a payment with a partner, or before a fee that the sister has, is no reversal"
    with scenarios {
  rows = [
    "Berlin,Paris,receivable,2026-12-03,INV-4,EUR,100.00,",
    "Paris,Berlin,payable,2026-12-04,INV-4,EUR,90.00,",
    "Paris,Berlin,payable,2026-12-10,INV-4,EUR,-90.00,",
    "Berlin,Paris,receivable,2026-12-11,BANK-77,EUR,-90.00,",
    "Paris,Berlin,payable,2026-12-15,INV-4,EUR,10.00,",
    "Berlin,Paris,receivable,2026-11-02,FEE,EUR,300.00,",
    "Paris,Berlin,payable,2026-11-03,FEE,EUR,300.00,",
    "Paris,Berlin,payable,2026-12-29,FEE,EUR,-300.00,",
    "Berlin,Paris,receivable,2026-12-30,FEE,EUR,300.00,",
    "Paris,Berlin,payable,2026-12-30,FEE,EUR,300.00,",
  ]
  report = """
    Sister company balances at 2026-12-31
    Pairs that disagree: 1 of 1

    Receivable minus payable, in EUR at closing rates
    Seller  Buyer  Receivable  Payable  Difference  Exchange  Timing  Wrong sister  Disputed  One-sided  Rounding
    Berlin  Paris      610.00   310.00      300.00         -  300.00             -         -          -         -
    Total              610.00   310.00      300.00         -  300.00             -         -          -         -

    Disagreements in the original currency
    Seller  Buyer  Cause   Difference  Why
    Berlin  Paris  Timing  300.00 EUR  Taken to be in transit at month end
                                         Paris: -300.00 EUR on 2026-12-29, FEE (ledger.csv:9)

    Draft adjusting entries, where the books of the seller prevail
    Entry  Date        Company  Account               Sister   Debit  Credit       Memo
        1  2026-12-31  Paris    Intercompany payable  Berlin          300.00  EUR  Bridge month end
                                In transit            Berlin  300.00          EUR    300.00 EUR, FEE
        2  2027-01-01  Paris    Intercompany payable  Berlin  300.00          EUR  Reverse the month-end bridge
                                In transit            Berlin          300.00  EUR    300.00 EUR, FEE
    """
  with_books(city_books(rows), () => {
    expect run_close("ledger.csv --transit 3") == reported(1, report)
  })
}

// What a company booked for a sale, and reversed, before the entry that stands.
type FirstTry = full_amount | other_amount | other_currency
data Rebooked { sale: Sale, tries: List<FirstTry>, is_same_day: Bool }

test "what was reversed and then rebooked changes nothing" (sales: List<Rebooked>) {
  rows = story_of(sales.map(each => each.sale)).rows
  var undone = List<Text>()
  for number, Rebooked { sale, tries, is_same_day } in sales {
    reference = sale.references(number).1
    has_new_entry = sale.slip is :nothing | :split | :short | :twice
    if sale.seller == sale.buyer or reference == "-" or not has_new_entry { continue }
    books = sale.slipping_books()
    days = if sale.is_early { "12-0" } else { "12-2" }
    for count, first in tries {
      amount = 1000 * (number + 1) + if first == :other_amount { 11 } else { 0 }
      code = Code.all[(Int(sale.code) + if first == :other_currency { 1 } else { 0 }) % 3]
      booked_on = 2 + 2 * (count % 3)
      for (day, sign) in [(booked_on, 1), (booked_on + 1, -1)] {
        date = "{days}{if is_same_day { 8 } else { day }}"
        undone.push(row("{books} {date} {reference} {sign * amount} {code.text}"))
      }
    }
  }

  expect causes(reconcile(rows + undone, :seller)) == causes(reconcile(rows, :seller))
}

// Puts all scribbles in one pair, where three are likely to make a rebooking.
fn in_one_pair(scribbles: [(Scribble, Day?)]) -> List<(Scribble, Day?)> {
  scribbles.map(((scribble, reversed_on)) => {
    (company, sister): (Name, Name) = if scribble.is_sale { (:de, :us) } else { (:us, :de) }
    (Scribble { ..scribble, company, sister }, reversed_on)
  })
}

test "no rebooking's reversal is left without a partner" (
  scribbles: List<(Scribble, Day?)>,
  search: Search,
) {
  close = reconcile(with_reversals(in_one_pair(scribbles)), :seller, search.options())
  for at, opposite in close.entries {
    if close.verdicts[at].basis != :unmatched or opposite.reference.is_empty() { continue }
    related = List
      .filled_by(close.entries.size, each => (close.entries[each], close.verdicts[each].basis))
      .filter(((entry, _)) => entry.pair == opposite.pair and entry.reference == opposite.reference)

    // An entry is only taken back once, and the oldest opposite has first call on it.
    canceled = related.filter(each => each.1 == :reversal).map(each => each.0)
    if canceled.any(entry => entry.side == opposite.side and entry.original == opposite.original) {
      continue
    }

    (sisters, own) = (
      related.map(each => each.0).filter(entry => entry.side != opposite.side),
      related
        .filter(each => each.0.side == opposite.side and each.1 != :reversal)
        .map(each => each.0),
    )
    for first in own.filter(entry => entry.original.amount > 0 and are_opposites(entry, opposite)) {
      expect not own.any(new => {
        new != first
          and new.original.amount > 0
          and first.date <= opposite.date <= new.date
          and new.date.year == 2026
          and not sisters.any(entry => entry.original == new.original)
      })
    }
  }
}
