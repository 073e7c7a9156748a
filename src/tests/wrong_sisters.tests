// When an entry is found under another sister.
import ../matching { matches }

test "an entry is found under another sister, whichever side named the wrong one" {
  expect matches(["DE>US 12-01 A 5 USD", "{each("US<FR", "FR<DE")} 12-30 A 5 USD"])
    == "[0, 1] reference wrong_sister"
  expect matches(["DE>US 12-11 A 5 USD", "US<FR {each("12-01", "12-21")} X 5 USD"])
    == "[0, 1] amount_and_date wrong_sister"
}

test "the search under other sisters keeps to the window" {
  rows = ["DE>US 12-11 A 5 USD", "US<FR 12-14 X 5 USD"]
  expect matches(rows, window: 3) == "[0, 1] amount_and_date wrong_sister"
  expect matches(rows, window: 2) == "[0] unmatched one_sided; [1] unmatched one_sided"
}

test "a near date under another sister outranks a far one with no reference" {
  expect matches(["DE>US 12-11 - 5 USD", "US<FR 12-11 - 5 USD", "US<DE 11-01 - 5 USD"])
    == "[0, 1] amount_and_date wrong_sister; [2] unmatched one_sided"
}

test "entries of other pairs need a company, an amount and some other evidence in common" {
  other = each(
    "JP<FR 12-11 A 5 USD",
    "DE<US 12-11 A 5 USD",
    "DE>FR 12-11 A 5 USD",
    "US<FR 12-11 A 6 USD",
    "US<FR 12-11 A 5 EUR",
    "US<FR 12-22 X 5 USD",
    "US<FR 11-30 X 5 USD",
  )
  expect matches(["DE>US 12-11 A 5 USD", other])
    == "[0] unmatched one_sided; [1] unmatched one_sided"
}

test "with two candidates, no sister is guessed" {
  rival = each("US<JP", "JP<DE", "JP>US")
  expect matches(["DE>US 12-01 A 5 USD", "US<FR 12-01 A 5 USD", "{rival} 12-01 A 5 USD"])
    == "[0] unmatched one_sided; [1] unmatched one_sided; [2] unmatched one_sided"
}

test "only leftovers are searched for" {
  expect matches(["DE>US 12-01 A 5 USD", "US<FR 12-01 A 5 USD", "US<DE 12-20 A 5 USD"])
    == "[0, 2] reference timing; [1] unmatched one_sided"
}

test "a reference under another sister outranks an equal amount under the right one" {
  expect matches(["DE>US 12-01 A 5 USD", "US<FR 12-01 A 5 USD", "US<DE 12-01 B 5 USD"])
    == "[0, 1] reference wrong_sister; [2] unmatched one_sided"
}

test "a fee that's disputed by two sisters isn't taken for a mix-up between them" {
  expect matches([
    "DE>US 12-01 FEE 100 EUR",
    "US<DE 12-01 FEE 90 EUR",
    "DE>FR 12-01 FEE 110 EUR",
    "FR<DE 12-01 FEE 100 EUR",
  ]) == "[0, 1] reference disputed; [2, 3] reference disputed"
}
