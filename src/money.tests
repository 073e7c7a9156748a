fn euro() -> Currency { Currency("EUR", 1) }
fn yen() -> Currency { Currency("JPY", 0.006) }
fn dinar() -> Currency { Currency("KWD", 3) }

test "each currency has its own decimal places" {
  expect euro().read("1234.5")?.amount == 123_450
  expect yen().read("-1234")?.amount == -1234
  expect yen().read("1234.00")?.amount == 1234
  expect dinar().read("0.001")?.amount == 1
  expect Currency("CLF", 1).read("0.0001")?.amount == 1
}

test "an amount is never rounded or guessed as it's read" {
  expect euro().read(each("", "-", "1.005", "1,000", "1 000", "(5)", "5 EUR", "1e3")) is none
  expect euro().read("1000000000000000") is none
  expect euro().read("1.23457E+11") is none
  expect yen().read("0.5") is none
}

test "amounts are written with every decimal place" {
  expect euro().digits(-5) == "-0.05"
  expect yen().digits(0) == "0"
  expect dinar().digits(1500) == "1.500"
  expect "{Money { amount: -123_456_789, currency: euro() }}" == "-1,234,567.89 EUR"
}

test "what's written reads back the same" (amount: i32) {
  for currency in [euro(), yen(), dinar()] {
    expect currency.read(currency.digits(amount))?.amount == i128(amount)
  }
}

test "converting rounds once, and ties go away from zero" {
  expect euro().nearest(Money { amount: 1000, currency: yen() }.worth()) == 600
  expect yen().nearest(Money { amount: 1, currency: dinar() }.worth()) == 1
  expect yen().nearest(Money { amount: -1, currency: dinar() }.worth()) == -1
  expect dinar().nearest(Money { amount: 100, currency: euro() }.worth()) == 333
}
