import ./sheet { Mistake }

fn read_group(companies: Str, rates: Str) -> Group {
  Group.read(
    time.YearMonth { year: 2026, month: 12 },
    "eur",
    Sheet { name: "companies", text: "company,currency\n{companies}" },
    Sheet { name: "rates", text: "date,currency,rate\n{rates}" },
  )
}

fn refusal(companies: Str, rates: Str) -> Text {
  _ = read_group(companies, rates) catch Mistake(mistake) { return "{mistake}" }
  "accepted"
}

test "the closing rate is the month's last, whatever the order of the table" {
  group = read_group(
    "DE,EUR\nUS,usd",
    "2027-01-01,USD,0.7\n2026-12-30,USD,0.9\n2026-12-01,USD,0.8\n2026-12-30,USD,0.90",
  )
  expect group.companies == [
    Company { name: "DE", currency: Currency("EUR", 1) },
    Company { name: "US", currency: Currency("USD", 0.9) },
  ]
}

test "a rate from another month isn't a closing rate" {
  expect refusal("US,USD", "2026-11-30,USD,0.9\n2027-01-01,USD,0.9\n2025-12-31,USD,0.9")
    == "companies:2: there's no rate for USD dated in 2026-12"
}

test "a bad rate is refused" {
  rate = each("0", "-1", "", "x", "0.0000000000001")
  expect refusal("", "2026-12-31,USD,{rate}")
    == "rates:2: \"{rate}\" isn't a rate above 0, with at most 12 decimal places"
}

test "a table that contradicts itself or the group's currency is refused" {
  expect refusal("", "2026-12-31,USD,0.9\n2026-12-31,usd,0.8")
    == "rates:3: USD already has another rate on 2026-12-31"
  expect refusal("", "2026-12-31,EUR,1.1")
    == "rates:2: EUR is the group's currency, so its rate has to be 1"
  expect refusal("", "2026-12-32,USD,1") == `rates:2: "2026-12-32" isn't a date such as 2026-12-31`
  expect refusal("", "2026-12-31,US$,1") == `rates:2: "US$" isn't a currency code such as USD`
}

test "each company has one name of its own" {
  expect refusal("DE,EUR\nde,EUR", "") == "companies:3: de is listed twice"
  expect refusal(" ,EUR", "") == "companies:2: the company has no name"
}
