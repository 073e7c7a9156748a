import time
import server/scenarios { read_file, write_file }
import ./fixtures { entries_of, sample_group, short_entries }
import ./ledger
import ./main { city_books, reported, run_close, sample_books, saved_rows, with_books }
import ./sheet { Sheet }

fn warnings_for(rows: [Str]) -> List<Text> { list(sample_group(), short_entries(rows)) }

test "a company that's named but has no entries may have been left out" {
  expect warnings_for(["DE>FR 12-01 A 5 EUR", "DE>US 01-01 B 5 EUR"])
    == ["FR has no entries up to month end, though others name it. Is its ledger missing?"]
}

test "book amounts far from the closing rate get one warning for each company and currency" {
  expect warnings_for([
    "US<DE 12-01 A 100 USD",
    "DE>US 12-01 A 100 USD 99",
    "DE>US 12-01 B 100 USD 99.01",
    "DE>US 12-01 C -100 USD -80.99",
    "DE>US 12-01 - 0 USD 50",
    "DE>US 12-01 D 1 JPY 0.00",
  ])
    == [
      "DE booked 2 entries in USD over 10% from the closing rate, first at ledger:4. "
        + "Check the book amounts and the rate.",
    ]
}

test "next month's entries don't stand in for a company's own month" {
  expect warnings_for(["DE>FR 12-01 A 5 EUR", "FR<DE 01-01 B 5 EUR"])
    == ["FR has no entries up to month end, though others name it. Is its ledger missing?"]
}

type Company = de | fr | us
data Booked { company: Company, sister: Company, is_late: Bool }

test "a ledger is said to be missing just when the month names its company, and has none of it" (
  drawn: List<Booked>,
) {
  booked = drawn.filter(each => each.company != each.sister)
  rows = booked.map(each => {
    books = "{each.company.name}>{each.sister.name}".upper_ascii()
    "{books} {if each.is_late { "01-01" } else { "12-31" }} A 0 EUR"
  })

  warnings = warnings_for(rows.map(row => row[..]))
  in_month = booked.filter(each => not each.is_late)
  for company in Company.all {
    is_missing = in_month.any(each => each.sister == company)
      and not in_month.any(each => each.company == company)
    start = "{company.name.upper_ascii()} has no entries"
    expect warnings.count(warning => warning.starts_with(start)) == if is_missing { 1 } else { 0 }
  }
}

test "entries after next month get one warning for each company, in the order of the list" {
  entries = entries_of([
    "FR,DE,payable,2027-01-31,A,EUR,5,",
    "FR,DE,payable,2062-12-04,B,EUR,5,",
    "FR,US,receivable,2027-02-01,C,EUR,5,",
    "US,DE,payable,{each("2027-02-01", "2028-01-01", "9999-12-31")},D,USD,5,",
    "DE,FR,receivable,2027-01-31,A,EUR,5,",
  ])
  expect list(sample_group(), entries) == [
    "US has 1 entry dated after next month, first at ledger:5. Check the dates.",
    "FR has 2 entries dated after next month, first at ledger:3. Check the dates.",
  ]
}

test "an early rate is counted from its own month's end, even if only later entries use it" {
  group = Group.read(
    time.YearMonth { year: 2027, month: 2 },
    "usd",
    Sheet { name: "companies", text: "company,currency\nA,USD\nB,EUR" },
    Sheet {
      name: "rates",
      text: "date,currency,rate\n2027-02-21,EUR,1\n2027-02-20,gbp,1\n2027-02-01,GBP,2\n"
        + "2027-02-01,USD,1\n2027-03-01,GBP,1",
    },
  )
  row = "A,B,payable,2027-03-31,,GBP,5,5"
  entries = ledger.read(group, [Sheet { name: "ledger", text: "{fixtures.header}{row}" }])
  expect list(group, entries)
    == ["The closing rate of GBP is dated 2027-02-20, over 7 days before month end."]
}

test "a warning comes before the figures that it casts doubt on" with scenarios {
  with_books(sample_books(["DE>FR 12-01 A 5 EUR"]), () => {
    expect run_close("ledger.csv").stdout.lines()[2].starts_with("Warning: FR has no entries")
  })
}

test "a mistyped year still counts as timing, below each kind of doubt" with scenarios {
  rows = [
    "Berlin,Paris,receivable,2026-12-03,INV-7,EUR,100.00,",
    "Paris,Berlin,payable,2027-01-31,INV-8,EUR,20.00,",
    "Paris,Berlin,payable,2062-12-04,INV-7,EUR,100.00,",
    "Paris,Berlin,payable,2027-02-01,INV-9,EUR,30.00,",
    "Berlin,Paris,receivable,2027-02-01,INV-9,EUR,30.00,",
  ]
  rates = ["2026-12-23,USD,0.92", "2027-01-01,USD,0.95"]
  report = """
    Sister company balances at 2026-12-31
    Pairs that disagree: 1 of 1
    Warning: Paris has no entries up to month end, though others name it. Is its ledger missing?
    Warning: Berlin has 1 entry dated after next month, first at ledger.csv:6. Check the dates.
    Warning: Paris has 2 entries dated after next month, first at ledger.csv:4. Check the dates.
    Warning: The closing rate of USD is dated 2026-12-23, over 7 days before month end.

    Receivable minus payable, in EUR at closing rates
    Seller  Buyer  Receivable  Payable  Difference  Exchange  Timing  Wrong sister  Disputed  One-sided  Rounding
    Berlin  Paris      100.00        -      100.00         -  100.00             -         -          -         -
    Total              100.00        -      100.00         -  100.00             -         -          -         -

    Disagreements in the original currency
    Seller  Buyer  Cause   Difference  Why
    Berlin  Paris  Timing  100.00 EUR  Entries dated after month end close the gap
                                         Berlin: 100.00 EUR on 2026-12-03, INV-7 (ledger.csv:2)
                                         Paris: 100.00 EUR on 2062-12-04, INV-7 (ledger.csv:4)

    Draft adjusting entries, where the books of the seller prevail
    Entry  Date        Company  Account               Sister   Debit  Credit       Memo
        1  2026-12-31  Paris    Intercompany payable  Berlin          100.00  EUR  Bridge month end
                                In transit            Berlin  100.00          EUR    100.00 EUR, INV-7
        2  2027-01-01  Paris    Intercompany payable  Berlin  100.00          EUR  Reverse the month-end bridge
                                In transit            Berlin          100.00  EUR    100.00 EUR, INV-7
    """
  with_books(city_books(rows, rates), () => {
    expect run_close("ledger.csv") == reported(1, report)
  })
}

test "an early rate gets a warning if its currency is used, and the exit code stays 0"
    with scenarios {
  rows = [
    "Berlin,Paris,receivable,2026-12-03,INV-10,GBP,100.00,117.00",
    "Paris,Berlin,payable,2026-12-04,INV-10,GBP,100.00,117.00",
    "Berlin,Paris,receivable,2026-12-05,INV-11,CHF,100.00,107.00",
    "Paris,Berlin,payable,2026-12-06,INV-11,CHF,100.00,107.00",
  ]
  rates = [
    "2026-12-01,EUR,1", "2026-12-01,USD,0.91", "2026-12-24,USD,0.92", "2026-12-01,GBP,1.17",
    "2026-12-15,CHF,1.07", "2026-12-01,JPY,0.00613",
  ]
  report = """
    Sister company balances at 2026-12-31
    Pairs that disagree: 0 of 1
    Warning: The closing rate of CHF is dated 2026-12-15, over 7 days before month end.
    Warning: The closing rate of GBP is dated 2026-12-01, over 7 days before month end.

    Nothing to adjust.
    """
  with_books(city_books(rows, rates), () => {
    expect run_close("ledger.csv") == reported(0, report)
  })
}

test "a warning changes no figure, draft or exit code" with scenarios {
  booked = each("90", "95")
  rows = ["DE>US 12-01 A 100 USD {booked}", "US<DE 12-01 A 100 USD", "DE>US 01-15 B 5 EUR"]
  with_books(sample_books([rows[0], rows[1], rows[2]]), () => {
    plain = run_close("ledger.csv --journal plain")
    write_file("rates", fixtures.rates.replace("12-31", "12-01"))
    write_file("ledger.csv", (read_file("ledger.csv") else "").replace("2027-01-15", "2062-01-15"))
    warned = run_close("ledger.csv --journal warned")

    lines = warned.stdout.lines()
    expect lines[2..5].all(line => line.starts_with("Warning: "))
    expect lines[..2] + lines[5..] == plain.stdout.lines()
    expect warned.exit_code == plain.exit_code
    expect saved_rows("warned") == saved_rows("plain")
  })
}
