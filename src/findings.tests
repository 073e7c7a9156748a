import ./fixtures { short_entries, verdicts_of }

fn found(rows: [Str]) -> Text {
  entries = short_entries(rows)
  list(entries, verdicts_of(entries)).map(each => "{each.cause.name} {each.gap}").join("; ")
}

test "entries that agree in the original currency give no finding" {
  expect found(["DE>US 12-01 A 100 USD 70", "US<DE 12-01 A 100 USD", "DE>US 12-31 - 0 USD 5"]) == ""
}

test "another currency is a dispute, even if it's worth the same" {
  expect found(["DE>US 12-01 A 90 EUR", "US<DE 12-01 A 100 USD"])
    == "disputed 90.00 EUR; disputed -100.00 USD"
}

test "mistakes that offset each other are both listed" {
  expect found(["DE>US 12-01 A 5 USD", "US<DE 12-30 B 5 USD"])
    == "one_sided 5.00 USD; one_sided -5.00 USD"
}

test "a single yen is listed" {
  expect found(["JP>US 12-01 A 1001 JPY", "US<JP 12-01 A 1000 JPY"]) == "disputed 1 JPY"
}

test "an invoice that the buyer never booked isn't timing, just because it's paid next month" {
  expect found(["DE>US 12-01 A 100 USD", "US<DE 01-05 A -100 USD", "DE>US 01-05 A -100 USD"])
    == "one_sided 100.00 USD"
}

test "nor is one that the buyer booked twice" {
  expect found([
    "DE>US 12-01 A 100 USD",
    "US<DE 12-01 A 100 USD",
    "US<DE 12-02 A 100 USD",
    "US<DE 01-05 A -100 USD",
    "DE>US 01-06 A -100 USD",
  ]) == "one_sided -100.00 USD"
}

test "last month's bridge is no disagreement, once the entry that it waited for is in" {
  expect found([
    "DE>US 11-29 A 100 USD",
    "US<DE 11-30 A 100 USD",
    "US<DE 12-01 A -100 USD",
    "US<DE 12-02 X 100 USD",
  ]) == ""
}
