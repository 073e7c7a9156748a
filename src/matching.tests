// The ordinary steps of matching, within one pair.
import ./fixtures { short_entries }

// Lists each match as its rows' positions, its basis and its cause.
pub fn matches(rows: [Str], transit: Days = 0, window: Days = 10, batches: Bool = false) -> Text {
  month_end = time.Date { year: 2026, month: 12, day: 31 }
  verdicts = pair_up(short_entries(rows), month_end, Options { window, transit, batches })
  List
    .filled_by(rows.size, at => at)
    .group_by(at => verdicts[at])
    .map((verdict, members) => "{members} {verdict.basis.name} {verdict.cause.name}")
    .join("; ")
}

test "a reference matches whatever was booked at home, and however late" {
  expect matches(["DE>US 11-01 A-1 100 USD 95", "US<DE {each("12-31", "01-30")} a1 100 USD"])
    == "[0, 1] reference timing"
}

test "a split entry matches by its total, without next month's payment" {
  expect matches([
    "DE>US 12-01 A 100 USD",
    "US<DE 12-01 A 60 USD",
    "US<DE {each("12-02", "01-02")} A 40 USD",
    "US<DE 01-09 A -100 USD",
  ]) == "[0, 1, 2] reference timing; [3] unmatched timing"
}

test "an entry that was booked twice is one-sided the second time" {
  expect matches(["DE>US 12-01 A 100 USD", "US<DE 12-09 A 100 USD", "US<DE 12-02 A 100 USD"])
    == "[0, 2] reference timing; [1] unmatched one_sided"
}

test "another amount or currency under the same reference is a dispute" {
  expect matches([
    "DE>US 12-01 A 100 USD",
    "US<DE 12-01 A {each("99.99 USD", "100 EUR", "90 EUR")}",
  ]) == "[0, 1] reference disputed"
}

test "a dispute takes a late invoice, but no payment, and never lies wholly in next month" {
  expect matches(["DE>US 12-30 A 100 USD", "US<DE 01-02 A 90 USD", "US<DE 01-09 A -90 USD"])
    == "[0, 1] reference disputed; [2] unmatched timing"
  expect matches(["DE>US 12-30 A 100 USD", "US<DE 12-30 A 90 USD", "US<DE 01-09 A 5 USD"])
    == "[0, 1] reference disputed; [2] unmatched timing"
  expect matches(["DE>US 01-01 A 100 USD", "US<DE 01-02 A 90 USD"])
    == "[0] unmatched timing; [1] unmatched timing"
}

test "a reference outranks an equal amount" {
  expect matches(["DE>US 12-01 A 100 USD", "US<DE 12-01 B 100 USD", "US<DE 12-01 A 90 USD"])
    == "[0, 2] reference disputed; [1] unmatched one_sided"
}

test "equal amounts match up to the edge of the window, in one currency" {
  expect matches(["DE>US 12-11 - -5 USD", "US<DE {each("12-01", "12-21")} X -5 USD"])
    == "[0, 1] amount_and_date timing"
  other = each("11-30 - 5 USD", "12-22 - 5 USD", "12-11 - 5 EUR", "12-11 - 4 USD")
  expect matches(["DE>US 12-11 A 5 USD", "US<DE {other}"])
    == "[0] unmatched one_sided; [1] unmatched one_sided"
}

test "equal amounts with no reference at all match at any distance, up to month end" {
  expect matches(["DE>US 12-11 - 5 USD", "US<DE {each("11-30", "12-22")} - 5 USD"])
    == "[0, 1] amount_alone timing"
  expect matches(["DE>US 12-11 - 5 USD", "US<DE 01-01 - 5 USD"])
    == "[0] unmatched one_sided; [1] unmatched timing"
}

test "the order of one day's rows makes no difference" {
  rows = ["US>JP 12-01 A 1 JPY", "JP<US 01-20 A -1 JPY", "US>JP 01-20 A -1 JPY"]
  expect matches(rows) == "[0] unmatched one_sided; [1, 2] reference timing"
  expect matches([rows[0], rows[2], rows[1]]) == "[0] unmatched one_sided; [1, 2] reference timing"

  [sale, first, second, payment] = [
    "US>JP 12-01 A 3 JPY",
    "JP<US 01-20 A 1 JPY",
    "JP<US 01-20 A 2 JPY",
    "JP<US 01-20 A -5 JPY",
  ]
  expect matches([sale, first, second, payment])
    == "[0, 1, 2] reference timing; [3] unmatched timing"
  expect matches([sale, payment, first, second])
    == "[0, 2, 3] reference timing; [1] unmatched timing"
}

test "a fee that the buyer always books late is matched with the month's own first" {
  expect matches(["DE>US 12-31 FEE 5 USD", "US<DE 01-02 FEE 5 USD", "DE>US 01-31 FEE 5 USD"])
    == "[0, 1] reference timing; [2] unmatched timing"
  expect matches([
    "DE>US 12-31 FEE 5 USD",
    "US<DE 01-02 FEE 2 USD",
    "US<DE 01-02 FEE 3 USD",
    "DE>US 01-31 FEE 5 USD",
  ]) == "[0, 1, 2] reference timing; [3] unmatched timing"
  expect matches([
    "DE>US 11-30 FEE 4 USD",
    "DE>US 12-31 FEE 5 USD",
    "US<DE 01-02 FEE 5 USD",
    "DE>US 01-31 FEE 5 USD",
  ]) == "[0] unmatched one_sided; [1, 2] reference timing; [3] unmatched timing"
}

test "an old entry doesn't hold up a later match" {
  expect matches(["DE>US 11-01 - 5 USD", "DE>US 12-20 - 5 USD", "US<DE 12-21 - 5 USD"])
    == "[0] unmatched one_sided; [1, 2] amount_and_date timing"
}

test "an old entry on the buyer's side doesn't hold one up either" {
  expect matches(["US<DE 11-01 A 5 USD", "US<DE 12-20 B 5 USD", "DE>US 12-21 C 5 USD"])
    == "[0] unmatched one_sided; [1, 2] amount_and_date timing"
}

test "the same number in another currency is no match, even with no reference" {
  expect matches(["DE>US 11-01 - 5 USD", "US<DE 12-20 - 5 EUR"])
    == "[0] unmatched one_sided; [1] unmatched one_sided"
}

test "only the last days that were asked for count as in transit" {
  rows = ["DE>US 12-29 A 1 USD", "DE>US 12-30 B 2 USD", "DE>US 12-31 C 3 USD"]
  expect matches(rows, transit: 2)
    == "[0] unmatched one_sided; [1] unmatched timing; [2] unmatched timing"
  expect matches(rows[2..]) == "[0] unmatched one_sided"
}

test "a revaluation needs no partner" {
  expect matches(["DE>US 12-01 A 0 USD 3", "US<DE 12-01 A 5 USD"])
    == "[0] revaluation one_sided; [1] unmatched one_sided"
}
