import time
import ./fixtures { entries_of, sample_group, short_entries }
import ./ledger
import ./sheet { Sheet }

fn warnings_for(rows: [Str]) -> List<Text> { list(sample_group(), short_entries(rows)) }

test "a company that's named but has no entries may have been left out" {
  expect warnings_for(["DE>FR 12-01 A 5 EUR", "DE>US 01-01 B 5 EUR"])
    == ["FR has no entries up to month end, though others name it. Is its ledger missing?"]
}

test "book amounts far from the closing rate get one warning for each company and currency" {
  expect warnings_for([
    "US<DE 12-01 A 100 USD",
    "DE>US 12-01 A 100 USD 99",
    "DE>US 12-01 B 100 USD 99.01",
    "DE>US 12-01 C -100 USD -80.99",
    "DE>US 12-01 - 0 USD 50",
    "DE>US 12-01 D 1 JPY 0.00",
  ])
    == [
      "DE booked 2 entries in USD over 10% from the closing rate, first at ledger:4. "
        + "Check the book amounts and the rate.",
    ]
}

test "next month's entries don't stand in for a company's own month" {
  expect warnings_for(["DE>FR 12-01 A 5 EUR", "FR<DE 01-01 B 5 EUR"])
    == ["FR has no entries up to month end, though others name it. Is its ledger missing?"]
}

type Company = de | fr | us
data Booked { company: Company, sister: Company, is_late: Bool }

test "a ledger is said to be missing just when the month names its company, and has none of it" (
  drawn: List<Booked>,
) {
  booked = drawn.filter(each => each.company != each.sister)
  rows = booked.map(each => {
    books = "{each.company.name}>{each.sister.name}".upper_ascii()
    "{books} {if each.is_late { "01-01" } else { "12-31" }} A 0 EUR"
  })

  warnings = warnings_for(rows.map(row => row[..]))
  in_month = booked.filter(each => not each.is_late)
  for company in Company.all {
    is_missing = in_month.any(each => each.sister == company)
      and not in_month.any(each => each.company == company)
    start = "{company.name.upper_ascii()} has no entries"
    expect warnings.count(warning => warning.starts_with(start)) == if is_missing { 1 } else { 0 }
  }
}

test "entries after next month get one warning for each company, in the order of the list" {
  entries = entries_of([
    "FR,DE,payable,2027-01-31,A,EUR,5,",
    "FR,DE,payable,2062-12-04,B,EUR,5,",
    "FR,US,receivable,2027-02-01,C,EUR,5,",
    "US,DE,payable,{each("2027-02-01", "2028-01-01", "9999-12-31")},D,USD,5,",
    "DE,FR,receivable,2027-01-31,A,EUR,5,",
  ])
  expect list(sample_group(), entries) == [
    "US has 1 entry dated after next month, first at ledger:5. Check the dates.",
    "FR has 2 entries dated after next month, first at ledger:3. Check the dates.",
  ]
}

test "an early rate is counted from its own month's end, even if only later entries use it" {
  group = Group.read(
    time.YearMonth { year: 2027, month: 2 },
    "usd",
    Sheet { name: "companies", text: "company,currency\nA,USD\nB,EUR" },
    Sheet {
      name: "rates",
      text: "date,currency,rate\n2027-02-21,EUR,1\n2027-02-20,gbp,1\n2027-02-01,GBP,2\n"
        + "2027-02-01,USD,1\n2027-03-01,GBP,1",
    },
  )
  row = "A,B,payable,2027-03-31,,GBP,5,5"
  entries = ledger.read(group, [Sheet { name: "ledger", text: "{fixtures.header}{row}" }])
  expect list(group, entries)
    == ["The closing rate of GBP is dated 2027-02-20, over 7 days before month end."]
}
