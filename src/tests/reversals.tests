// Entries that are taken back in their own books, and that no move rests on one.
import server/scenarios
import ../close { causes, reconcile }
import ../fixtures { row }
import ../ledger { Entry, Side }
import ../main { city_books, reported, run_close, with_books }
import ../matching { matches }
import ./scribbles { Day, Scribble, Search, Small, scribbled }
import ./stories { Sale, story_of }

test "a reversal has its entry's reference and currency" {
  expect matches(["DE>US 12-01 A 5 USD", "DE>US 12-02 {each("B -5 USD", "- -5 USD", "A -5 EUR")}"])
    == "[0] unmatched one_sided; [1] unmatched one_sided"
}

test "a reversal cancels its entry, unless the sister has booked both" {
  own = ["DE>US 12-01 A 5 USD", "DE>US 12-20 A -5 USD"]
  expect matches(own) == "[0, 1] reversal timing"
  expect matches([own[0], own[1], "US<DE 12-02 X 5 USD", "US<DE 12-19 Y -5 USD"])
    == "[0, 2] amount_and_date timing; [1, 3] amount_and_date timing"
}

test "a reversal may be next month's, but the sister's late entry outranks it" {
  own = ["DE>US 12-30 A 5 USD", "DE>US 01-02 A -5 USD"]
  expect matches(own) == "[0, 1] reversal timing"
  expect matches([own[0], own[1], "US<DE 01-03 X 5 USD"])
    == "[0, 2] amount_and_date timing; [1] unmatched timing"
}

test "an entry that was reversed in the month isn't matched with next month's" {
  expect matches(["US<DE 12-28 A 5 USD", "US<DE 12-31 A -5 USD", "DE>US 01-02 X 5 USD"])
    == "[0, 1] reversal timing; [2] unmatched timing"
}

test "an entry that was taken back is no evidence for a move, unless that was next month" {
  (sent, received) = each(("DE>FR", "US<DE"), ("DE<FR", "US>DE"))
  rows = ["{sent} 12-01 A 5 USD", "{received} 12-02 A 5 USD"]
  expect matches([rows[0], rows[1], "{received} 12-31 A -5 USD"])
    == "[0] unmatched one_sided; [1, 2] reversal timing"
  expect matches([rows[0], rows[1], "{received} 01-01 A -5 USD"])
    == "[0, 1] reference wrong_sister; [2] unmatched timing"
}

test "a move still rests on an entry that was paid, if the payment has its partner" {
  expect matches([
    "DE>FR 12-01 A 5 USD",
    "US<DE 12-02 A 5 USD",
    "US<DE 12-09 A -5 USD",
    "DE>US 12-10 BANK -5 USD",
  ]) == "[0, 1] reference wrong_sister; [2, 3] amount_and_date timing"
}

test "next month's entry is no evidence for a move, if it only undoes one of this month's" {
  expect matches(["DE>FR 12-01 A 5 USD", "US<DE 12-20 A -5 USD", "US<DE 01-02 A 5 USD"])
    == "[0] unmatched one_sided; [1, 2] reversal timing"
}

test "an entry that was taken back is no evidence for next month's wrong sister either" {
  (sent, received) = each(("DE>FR", "US<DE"), ("DE<FR", "US>DE"))
  rows = ["{sent} 01-04 A 5 USD", "{received} 12-02 A 5 USD"]
  expect matches([rows[0], rows[1], "{received} 12-31 A -5 USD"])
    == "[0] unmatched timing; [1, 2] reversal timing"
  expect matches([rows[0], rows[1], "{received} 01-01 A -5 USD"])
    == "[0, 1] reference timing; [2] unmatched timing"
}

test "next month's entry names no wrong sister, if it only undoes one of this month's" {
  (day, cause) = each(("12-02", "one_sided"), ("01-02", "timing"))
  expect matches(["DE>FR 01-04 A 5 USD", "DE>FR 12-20 A -5 USD", "US<DE {day} A 5 USD"])
    == "[0, 1] reversal timing; [2] unmatched {cause}"
}

test "an invoice that a bystander booked and reversed stays with the sister that it names"
    with scenarios {
  rows = [
    "Berlin,Paris,receivable,2026-12-01,INV-5,EUR,92.00,",
    "Boston,Berlin,payable,2026-12-02,INV-5,EUR,92.00,100.00",
    "Boston,Berlin,payable,2026-12-09,INV-5,EUR,-92.00,-100.00",
    "Berlin,Paris,receivable,2026-12-15,INV-6,EUR,40.00,",
    "Paris,Berlin,payable,2026-12-16,INV-6,EUR,40.00,",
  ]
  report = """
    Sister company balances at 2026-12-31
    Pairs that disagree: 1 of 2

    Receivable minus payable, in EUR at closing rates
    Seller  Buyer  Receivable  Payable  Difference  Exchange  Timing  Wrong sister  Disputed  One-sided  Rounding
    Berlin  Paris      132.00    40.00       92.00         -       -             -         -      92.00         -
    Total              132.00    40.00       92.00         -       -             -         -      92.00         -

    Disagreements in the original currency
    Seller  Buyer  Cause      Difference  Why
    Berlin  Paris  One-sided   92.00 EUR  Only Berlin has booked it
                                            Berlin: 92.00 EUR on 2026-12-01, INV-5 (ledger.csv:2)

    Draft adjusting entries, where the books of the seller prevail
    Entry  Date        Company  Account                Sister  Debit  Credit       Memo
        1  2026-12-31  Paris    Intercompany payable   Berlin          92.00  EUR  Follow the prevailing books
                                Intercompany suspense  Berlin  92.00          EUR    92.00 EUR, INV-5
    """
  with_books(city_books(rows), () => { expect run_close("ledger.csv") == reported(1, report) })
}

test "a bystander's reversed invoice cancels, though the seller only books it next month"
    with scenarios {
  rows = [
    "Berlin,Paris,receivable,2026-12-02,A1,EUR,300,",
    "Paris,Berlin,payable,2026-12-02,A1,EUR,300,",
    "Boston,Berlin,payable,2026-12-10,A2,EUR,92,100",
    "Boston,Berlin,payable,2026-12-12,A2,EUR,-92,-100",
    "Berlin,Paris,receivable,2027-01-04,A2,EUR,92,",
  ]
  report = """
    Sister company balances at 2026-12-31
    Pairs that disagree: 0 of 2

    Nothing to adjust.
    """
  with_books(city_books(rows), () => { expect run_close("ledger.csv") == reported(0, report) })
}

test "an entry that named a bystander, and was taken back, changes nothing" (sales: List<Sale>) {
  rows = story_of(sales).rows
  var undone = List<Text>()
  for number, sale in sales {
    // A second entry under the wrong sister would be a second candidate, and stop the move.
    if sale.seller == sale.buyer or sale.slip == :wrong_sister { continue }
    reference = if sale.naming == :agreed { "R{number}" } else { "Y{number}" }
    for (day, sign) in [("12-25", 1), ("12-26", -1)] {
      amount = sign * 1000 * (number + 1)
      undone.push(row("{sale.misnamed_books()} {day} {reference} {amount} {sale.code.text}"))
    }
  }

  expect causes(reconcile(rows + undone, :seller)) == causes(reconcile(rows, :seller))
}

test "an entry that a bystander booked, and took back, changes nothing" (
  sales: List<(Sale, Side)>,
) {
  rows = story_of(sales.map(each => each.0)).rows
  var undone = List<Text>()
  for number, (sale, side) in sales {
    // Here too, a second candidate would stop the move.
    if sale.seller == sale.buyer or sale.slip == :wrong_sister { continue }
    sister = if side == :receivable { ">{sale.buyer.text}" } else { "<{sale.seller.text}" }
    for (day, sign) in [("12-25", 1), ("12-26", -1)] {
      amount = sign * 1000 * (number + 1)
      undone.push(row("{sale.bystander().text}{sister} {day} R{number} {amount} {sale.code.text}"))
    }
  }

  expect causes(reconcile(rows + undone, :seller)) == causes(reconcile(rows, :seller))
}

pub fn are_opposites(a: Entry, b: Entry) -> Bool {
  (a.company(), a.sister(), a.side, a.reference) == (b.company(), b.sister(), b.side, b.reference)
    and a.original.currency == b.original.currency
    and a.original.amount + b.original.amount == 0
}

// Follows some scribbles with their opposites, which would seldom come up by chance.
pub fn with_reversals(scribbles: [(Scribble, Day?)]) -> List<Text> {
  var all = scribbles.map(each => each.0)
  for (scribble, reversed_on) in scribbles {
    if reversed_on is some(day) and Small.of(-scribble.amount) is some(amount) {
      all.push(Scribble { ..scribble, day, amount, lines: none })
    }
  }

  scribbled(all)
}

test "no move rests on an entry whose reversal is left behind" (
  scribbles: List<(Scribble, Day?)>,
  search: Search,
) {
  close = reconcile(with_reversals(scribbles), :seller, search.options())
  listed = close.on_grid.flat_map(each => each.findings)
  alone = listed.filter(finding => finding.basis == :unmatched).map(finding => finding.entries[0])
  positions = List.filled_by(close.entries.size, at => at)
  for _, members in positions.group_by(at => close.verdicts[at]) {
    // This takes in the moves that are only due next month.
    entries = members.map(at => close.entries[at])
    if entries.all(entry => entry.pair == entries[0].pair) { continue }
    for half in entries { expect not alone.any(entry => are_opposites(entry, half)) }
  }
}

test "entries that cancel each other are opposites in the same books" (
  scribbles: List<(Scribble, Day?)>,
  search: Search,
) {
  close = reconcile(with_reversals(scribbles), :seller, search.options())
  positions = List.filled_by(close.entries.size, at => at)
  for verdict, members in positions.group_by(at => close.verdicts[at]) {
    if verdict.basis != :reversal { continue }
    entries = members.map(at => close.entries[at])
    if search.batches and entries.size > 2 {
      expect Set.of(entries.map(entry => (entry.pair, entry.side, entry.original.currency))).size
        == 1
      expect entries.sum(entry => entry.original.amount) == 0
    } else {
      expect entries is [a, b] and are_opposites(a, b)
    }
  }
}
