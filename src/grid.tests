import ./fixtures { sample_group, short_entries, verdicts_of }

// Returns the first pair's difference, exchange, other causes and rounding, in cents.
fn figures(rows: [Str]) -> (Amount, Amount, [Amount; 4], Amount) {
  entries = short_entries(rows)
  row = add_up(entries, verdicts_of(entries))[entries[0].pair].rounded(sample_group().currency)
  (row.difference, row.exchange, row.causes, row.rounding)
}

test "equal originals leave only exchange" {
  expect figures(["DE>US 12-01 A 100 USD 95", "US<DE 12-01 A 100 USD"]) == (500, 500, [0; 4], 0)
  expect figures(["US>DE 12-01 A 100 USD", "DE<US 12-01 A 100 USD 95"]) == (-500, -500, [0; 4], 0)
}

test "a dispute shows even where a rate happens to hide it" {
  expect figures(["DE>US 12-01 A 100 USD 81", "US<DE 12-01 A 90 USD"])
    == (0, -900, [0, 0, 900, 0], 0)
}

test "an entry that's booked late is timing, and next month's own business is nothing" {
  expect figures(["DE>US 12-31 A 100 EUR", "US<DE 01-01 A 100 EUR 120", "DE>US 01-02 B 7 EUR"])
    == (10_000, 0, [10_000, 0, 0, 0], 0)
}

test "a late entry of another amount is part timing and part dispute" {
  expect figures(["DE>FR 12-31 A 100 EUR", "FR<DE 01-01 A 90 EUR"])
    == (10_000, 0, [9000, 0, 1000, 0], 0)
}

test "an entry with no partner is one-sided" {
  expect figures(["FR<DE 12-01 A 90 EUR"]) == (-9000, 0, [0, 0, 0, -9000], 0)
}

test "rounding has a place of its own" {
  expect figures(["JP>DE 12-01 A 1 JPY", "JP>DE 12-31 B 1 JPY", "DE<JP 01-01 B 1 JPY 0.01"])
    == (1, 0, [1, 0, 0, 1], -1)
}

test "a wrong sister shows in both pairs, with opposite signs" {
  expect figures(["DE>FR 12-01 A 9 EUR", "FR<US 12-01 A 9 EUR"]) == (900, 0, [0, 900, 0, 0], 0)
  expect figures(["FR<US 12-01 A 9 EUR", "DE>FR 12-01 A 9 EUR"]) == (-900, 0, [0, -900, 0, 0], 0)
}

test "a wrong sister across month end" {
  // The mistake is next month's, so this month only has a late entry.
  expect figures(["DE>FR 12-31 A 9 EUR", "FR<US 01-01 A 9 EUR"]) == (900, 0, [900, 0, 0, 0], 0)

  // The mistake is this month's, and hides that the right sister is late.
  expect figures(["DE>FR 01-01 A 9 EUR", "FR<US 12-31 A 9 EUR"]) == (0, 0, [-900, 900, 0, 0], 0)
}
