// Runs the real main on a simulated machine. The tests here are of its options and of refused
// input, and the files in tests/ use the same helpers for other subjects.
import csv
import server/scenarios { CommandResult, read_file, run_command, write_file }
import ./fixtures

// What a run finds in the files "companies", "rates" and "ledger.csv".
pub data Books { companies: Text, rates: Text, ledger: Text }

// The fixtures' group, with short rows as in `fixtures.row`.
pub fn sample_books(rows: [Str]) -> Books {
  Books {
    companies: fixtures.companies,
    rates: fixtures.rates,
    ledger: fixtures.header + rows.map(short => fixtures.row(short)).join("\n"),
  }
}

// Berlin, Paris and Boston, with rows as they're written in the files.
pub fn city_books(rows: [Str], rates: [Str] = ["2026-12-31,USD,0.92"]) -> Books {
  Books {
    companies: "company,currency\nBerlin,EUR\nParis,EUR\nBoston,USD\n",
    rates: "date,currency,rate\n{rates.join("\n")}\n",
    ledger: "{fixtures.header}{rows.join("\n")}\n",
  }
}

pub fn with_books(books: Books, scene: fn()) {
  scenarios.run(main, autostart: false, () => {
    write_file("companies", books.companies)
    write_file("rates", books.rates)
    write_file("ledger.csv", books.ledger)
    scene()
  })
}

// Runs the command, inside `with_books`. `arguments` are the ledgers and any other options.
pub fn run_close(
  arguments: Str,
  rule: Str = "seller",
  month: Str = "2026-12",
  currency: Str = "EUR",
) -> CommandResult {
  files = "--companies companies --rates rates"
  run_command("--month {month} --currency {currency} {files} --prevails {rule} {arguments}")
}

pub fn reported(exit_code: u8, report: Str) -> CommandResult {
  CommandResult { exit_code, stdout: "{report}\n" }
}

pub fn refused(message: Str) -> CommandResult {
  CommandResult { exit_code: 2, stderr: "sistermatch: {message}\n" }
}

// Returns a saved CSV file's rows, without the quotes around their cells.
pub fn saved_rows(name: Str) -> List<Text> {
  csv.rows(read_file(name) else "", ',').map(cells => cells.join(","))
}

test "books that agree exit with 0" with scenarios {
  with_books(sample_books(["DE>US 12-01 A 100 USD 90", "US<DE 12-01 A 100 USD"]), () => {
    expect run_close("ledger.csv") == CommandResult {
      stdout: "Sister company balances at 2026-12-31\nPairs that disagree: 0 of 1\n\nNothing to adjust.\n",
    }
  })
}

test "the senior company prevails as seller and as buyer, with a ledger for each company"
    with scenarios {
  berlin = [
    "Berlin,Boston,receivable,2026-12-03,B-1,USD,1000.00,925.00",
    "Berlin,Boston,payable,2026-12-11,U-1,USD,450.00,414.00",
  ]
  boston = [
    "Boston,Berlin,payable,2026-12-04,B-1,USD,900.00,",
    "Boston,Berlin,receivable,2026-12-10,U-1,USD,500.00,",
  ]
  report = """
    Sister company balances at 2026-12-31
    Pairs that disagree: 2 of 2

    Receivable minus payable, in EUR at closing rates
    Seller  Buyer   Receivable   Payable  Difference  Exchange  Timing  Wrong sister  Disputed  One-sided  Rounding
    Berlin  Boston      925.00    828.00       97.00      5.00       -             -     92.00          -         -
    Boston  Berlin      460.00    414.00       46.00         -       -             -     46.00          -         -
    Total             1,385.00  1,242.00      143.00      5.00       -             -    138.00          -         -

    Disagreements in the original currency
    Seller  Buyer   Cause     Difference  Why
    Berlin  Boston  Disputed  100.00 USD  The same reference, but another amount or currency
                                            Berlin: 1,000.00 USD on 2026-12-03, B-1 (berlin.csv:2)
                                            Boston: 900.00 USD on 2026-12-04, B-1 (boston.csv:2)
    Boston  Berlin  Disputed   50.00 USD  The same reference, but another amount or currency
                                            Berlin: 450.00 USD on 2026-12-11, U-1 (berlin.csv:3)
                                            Boston: 500.00 USD on 2026-12-10, U-1 (boston.csv:3)

    Draft adjusting entries, where the books of the senior company prevail
    Entry  Date        Company  Account                  Sister   Debit  Credit       Memo
        1  2026-12-31  Berlin   Intercompany receivable  Boston            5.00  EUR  Revalue to the closing rate
                                Exchange gain or loss    Boston    5.00          EUR    the balance in USD
        2  2026-12-31  Boston   Intercompany payable     Berlin          100.00  USD  Take the prevailing amount
                                Intercompany suspense    Berlin  100.00          USD    100.00 USD, B-1
        3  2026-12-31  Boston   Intercompany receivable  Berlin           50.00  USD  Take the prevailing amount
                                Intercompany suspense    Berlin   50.00          USD    50.00 USD, U-1
    """
  with_books(city_books([]), () => {
    write_file("berlin.csv", city_books(berlin).ledger)
    write_file("boston.csv", city_books(boston).ledger)
    expect run_close("berlin.csv boston.csv", rule: "senior") == reported(1, report)
  })
}

test "bad input exits with 2, and prints no report" with scenarios {
  with_books(sample_books(["DE>US 12-01 A 100 USD 90", "US<XX 12-01 A 100 USD"]), () => {
    expect run_close("ledger.csv") == refused(`ledger.csv:3: "XX" isn't in the list of companies`)
    expect run_close("absent") == refused("absent: no such file or folder")
    expect run_close("ledger.csv ./ledger.csv") == refused("./ledger.csv is given twice")
    expect run_close("ledger.csv --window -1").exit_code == 2
    expect run_close("ledger.csv", rule: "nobody").exit_code == 2
    expect run_close("ledger.csv", month: "9999-12").stderr.contains("has no next month")
    expect run_close("").exit_code == 2
  })
}

test "a ledger that's given twice is refused, though its books agree" with scenarios {
  rows = [
    "Berlin,Paris,receivable,2026-12-01,A,EUR,100,",
    "Paris,Berlin,payable,2026-12-02,A,EUR,100,",
  ]
  with_books(city_books(rows), () => {
    expect run_close("./ledger.csv ledger.csv") == refused("ledger.csv is given twice")
  })
}

test "a file in another encoding is refused with its line" with scenarios {
  with_books(sample_books(["DE>FR 12-01 A 5 EUR"]), () => {
    file = each("ledger.csv", "rates", "companies")
    first_lines = (read_file(file) else "").lines()[..2].join("\r\n")
    latin1: List<u8> = ['M', 0xfc, 'l', 'l', 'e', 'r']
    write_file(file, concat([first_lines, "\r\n", latin1, "\r\n"]))
    expect run_close("ledger.csv --journal out") == refused("{file}:3: the line isn't UTF-8 text")
    expect read_file("out") is none
  })
}

test "--window and --transit change what's taken as a match" with scenarios {
  with_books(sample_books(["DE>FR 12-01 A 5 EUR", "FR<DE 12-30 - 5 EUR"]), () => {
    expect run_close("ledger.csv --window 29").exit_code == 0
    expect run_close("ledger.csv --transit 2").stdout.contains("-5.00 EUR  Taken to be in transit")
  })
}

test "unless it's told otherwise, the window is 10 days and nothing is in transit" with scenarios {
  rows = [
    "DE>FR 12-01 A 5 EUR",
    "FR<DE 12-11 B 5 EUR",
    "DE>FR 12-20 C 7 EUR",
    "FR<DE 12-31 D 7 EUR",
  ]
  with_books(sample_books(rows), () => {
    expect run_close("ledger.csv --matches out").exit_code == 1
    expect saved_rows("out")[1..].map(row => row.split(',').list()[2].text())
      == ["agreed", "agreed", "one_sided", "one_sided"]
  })
}

test "what --transit bridges is reversed on the next day" with scenarios {
  with_books(sample_books(["DE>US 12-31 A 100 EUR"]), () => {
    expect run_close("ledger.csv --transit 1 --journal out").exit_code == 1
    expect saved_rows("out")[1..] == [
      "1,2026-12-31,US,Intercompany payable,DE,USD,,111.11,EUR,-100.00,A,Bridge month end",
      "1,2026-12-31,US,In transit,DE,USD,111.11,,EUR,100.00,A,Bridge month end",
      "2,2027-01-01,US,Intercompany payable,DE,USD,111.11,,EUR,100.00,A,Reverse the month-end bridge",
      "2,2027-01-01,US,In transit,DE,USD,,111.11,EUR,-100.00,A,Reverse the month-end bridge",
    ]
  })
}

test "two ditto marks don't hide the rows between them" with scenarios {
  rows = [`DE>FR 12-01 " 100 EUR`, "DE>FR 12-02 B 7 EUR", `DE>FR 12-03 " 50 EUR`]
  with_books(sample_books([rows[0], rows[1], rows[2], "FR<DE 12-01 - 50 EUR"]), () => {
    expect run_close("ledger.csv") == refused(
      "ledger.csv:2: a quote that opens here takes in other rows, so it may be a stray one"
    )
  })
}

test "a foreign entry with no book amount is refused by that column's name" with scenarios {
  with_books(sample_books([]), () => {
    write_file("ledger.csv", "{fixtures.header}DE,US,receivable,2026-12-01,INV-12,USD,100.00,\n")
    expect run_close("ledger.csv") == refused(
      "ledger.csv:2: book_amount is blank, but the entry is in USD and the books are in EUR"
    )
  })
}
