// These tests run the real main on a simulated machine.
import csv
import server/scenarios { CommandResult, read_file, run_command, write_file }
import ./fixtures

// What a run finds in the files "companies", "rates" and "ledger.csv".
pub data Books { companies: Text, rates: Text, ledger: Text }

// The fixtures' group, with short rows as in `fixtures.row`.
pub fn sample_books(rows: [Str]) -> Books {
  Books {
    companies: fixtures.companies,
    rates: fixtures.rates,
    ledger: fixtures.header + rows.map(short => fixtures.row(short)).join("\n"),
  }
}

// Berlin, Paris and Boston, with rows as they're written in the files.
pub fn city_books(rows: [Str], rates: [Str] = ["2026-12-31,USD,0.92"]) -> Books {
  Books {
    companies: "company,currency\nBerlin,EUR\nParis,EUR\nBoston,USD\n",
    rates: "date,currency,rate\n{rates.join("\n")}\n",
    ledger: "{fixtures.header}{rows.join("\n")}\n",
  }
}

pub fn with_books(books: Books, scene: fn()) {
  scenarios.run(main, autostart: false, () => {
    write_file("companies", books.companies)
    write_file("rates", books.rates)
    write_file("ledger.csv", books.ledger)
    scene()
  })
}

// Runs the command, inside `with_books`. `arguments` are the ledgers and any other options.
pub fn run_close(
  arguments: Str,
  rule: Str = "seller",
  month: Str = "2026-12",
  currency: Str = "EUR",
) -> CommandResult {
  files = "--companies companies --rates rates"
  run_command("--month {month} --currency {currency} {files} --prevails {rule} {arguments}")
}

pub fn reported(exit_code: u8, report: Str) -> CommandResult {
  CommandResult { exit_code, stdout: "{report}\n" }
}

pub fn refused(message: Str) -> CommandResult {
  CommandResult { exit_code: 2, stderr: "sistermatch: {message}\n" }
}

// Returns a saved CSV file's rows, without the quotes around their cells.
pub fn saved_rows(name: Str) -> List<Text> {
  csv.rows(read_file(name) else "", ',').map(cells => cells.join(","))
}

test "books that agree exit with 0" with scenarios {
  with_books(sample_books(["DE>US 12-01 A 100 USD 90", "US<DE 12-01 A 100 USD"]), () => {
    expect run_close("ledger.csv") == CommandResult {
      stdout: "Sister company balances at 2026-12-31\nPairs that disagree: 0 of 1\n\nNothing to adjust.\n",
    }
  })
}

test "bad input exits with 2, and prints no report" with scenarios {
  with_books(sample_books(["DE>US 12-01 A 100 USD 90", "US<XX 12-01 A 100 USD"]), () => {
    expect run_close("ledger.csv") == refused(`ledger.csv:3: "XX" isn't in the list of companies`)
    expect run_close("absent") == refused("absent: no such file or folder")
    expect run_close("ledger.csv ./ledger.csv") == refused("./ledger.csv is given twice")
    expect run_close("ledger.csv --window -1").exit_code == 2
    expect run_close("ledger.csv", rule: "nobody").exit_code == 2
    expect run_close("ledger.csv", month: "9999-12").stderr.contains("has no next month")
    expect run_close("").exit_code == 2
  })
}

test "a file in another encoding is refused with its line" with scenarios {
  with_books(sample_books(["DE>FR 12-01 A 5 EUR"]), () => {
    file = each("ledger.csv", "rates", "companies")
    first_lines = (read_file(file) else "").lines()[..2].join("\r\n")
    latin1: List<u8> = ['M', 0xfc, 'l', 'l', 'e', 'r']
    write_file(file, concat([first_lines, "\r\n", latin1, "\r\n"]))
    expect run_close("ledger.csv --journal out") == refused("{file}:3: the line isn't UTF-8 text")
    expect read_file("out") is none
  })
}

test "--window and --transit change what's taken as a match" with scenarios {
  with_books(sample_books(["DE>FR 12-01 A 5 EUR", "FR<DE 12-30 - 5 EUR"]), () => {
    expect run_close("ledger.csv --window 29").exit_code == 0
    expect run_close("ledger.csv --transit 2").stdout.contains("-5.00 EUR  Taken to be in transit")
  })
}

test "unless it's told otherwise, the window is 10 days and nothing is in transit" with scenarios {
  rows = [
    "DE>FR 12-01 A 5 EUR",
    "FR<DE 12-11 B 5 EUR",
    "DE>FR 12-20 C 7 EUR",
    "FR<DE 12-31 D 7 EUR",
  ]
  with_books(sample_books(rows), () => {
    expect run_close("ledger.csv --matches out").exit_code == 1
    expect saved_rows("out")[1..].map(row => row.split(',').list()[2].text())
      == ["agreed", "agreed", "one_sided", "one_sided"]
  })
}

test "what --transit bridges is reversed on the next day" with scenarios {
  with_books(sample_books(["DE>US 12-31 A 100 EUR"]), () => {
    expect run_close("ledger.csv --transit 1 --journal out").exit_code == 1
    expect saved_rows("out")[1..] == [
      "1,2026-12-31,US,Intercompany payable,DE,USD,,111.11,EUR,-100.00,A,Bridge month end",
      "1,2026-12-31,US,In transit,DE,USD,111.11,,EUR,100.00,A,Bridge month end",
      "2,2027-01-01,US,Intercompany payable,DE,USD,111.11,,EUR,100.00,A,Reverse the month-end bridge",
      "2,2027-01-01,US,In transit,DE,USD,,111.11,EUR,-100.00,A,Reverse the month-end bridge",
    ]
  })
}

test "two ditto marks don't hide the rows between them" with scenarios {
  rows = [`DE>FR 12-01 " 100 EUR`, "DE>FR 12-02 B 7 EUR", `DE>FR 12-03 " 50 EUR`]
  with_books(sample_books([rows[0], rows[1], rows[2], "FR<DE 12-01 - 50 EUR"]), () => {
    expect run_close("ledger.csv") == refused(
      "ledger.csv:2: a quote that opens here takes in other rows, so it may be a stray one"
    )
  })
}

test "a foreign entry with no book amount is refused by that column's name" with scenarios {
  with_books(sample_books([]), () => {
    write_file("ledger.csv", "{fixtures.header}DE,US,receivable,2026-12-01,INV-12,USD,100.00,\n")
    expect run_close("ledger.csv") == refused(
      "ledger.csv:2: book_amount is blank, but the entry is in USD and the books are in EUR"
    )
  })
}

test "a batch is bridged once, under its first reference, and is saved as one match"
    with scenarios {
  rows = [
    "FR<DE 12-30 - -1 EUR",
    "FR<DE 12-30 B -2 EUR",
    "DE>FR 01-20 A -7 EUR",
    "FR<DE 12-30 A -4 EUR",
  ]
  with_books(sample_books(rows), () => {
    expect run_close("ledger.csv --batches --journal journal --matches matches").stdout
      .contains("7.00 EUR  Entries dated after month end close the gap (matched as a batch)\n")
    expect saved_rows("journal")[1..].filter(row => row.contains("payable")) == [
      "1,2026-12-31,FR,Intercompany payable,DE,EUR,,7.00,EUR,-7.00,B,Bridge month end",
      "2,2027-01-01,FR,Intercompany payable,DE,EUR,7.00,,EUR,7.00,B,Reverse the month-end bridge",
    ]
    expect saved_rows("matches")[1..].count(row => row.starts_with("3,batch,timing,")) == 4
  })
}

test "a transfer is matched with the invoices that it pays, net of credit notes" with scenarios {
  rows = [
    "Berlin,Paris,receivable,2026-11-02,A1,EUR,100,",
    "Berlin,Paris,receivable,2026-11-03,A2,EUR,200,",
    "Berlin,Paris,receivable,2026-11-04,A3,EUR,450,",
    "Paris,Berlin,payable,2026-11-05,A1,EUR,100,",
    "Paris,Berlin,payable,2026-11-05,A2,EUR,200,",
    "Paris,Berlin,payable,2026-11-05,A3,EUR,450,",
    "Berlin,Paris,receivable,2026-11-20,C1,EUR,-30,",
    "Paris,Berlin,payable,2026-11-20,C1,EUR,-30,",
    "Paris,Berlin,payable,2026-12-10,PAY-1,EUR,-270,",
    "Berlin,Paris,receivable,2026-12-20,A1,EUR,-100,",
    "Berlin,Paris,receivable,2026-12-20,A2,EUR,-200,",
    "Berlin,Paris,receivable,2026-12-20,C1,EUR,30,",
    "Paris,Berlin,receivable,2026-11-09,P1,EUR,70,",
    "Paris,Berlin,receivable,2026-11-10,P2,EUR,90,",
    "Berlin,Paris,payable,2026-11-11,P1,EUR,70,",
    "Berlin,Paris,payable,2026-11-11,P2,EUR,90,",
    "Berlin,Paris,payable,2026-12-01,P1,EUR,-160,",
    "Paris,Berlin,receivable,2026-12-22,P1,EUR,-70,",
    "Paris,Berlin,receivable,2026-12-22,P2,EUR,-90,",
  ]
  report = """
    Sister company balances at 2026-12-31
    Pairs that disagree: 0 of 2

    Nothing to adjust.
    """
  with_books(city_books(rows), () => {
    expect run_close("ledger.csv --batches") == reported(0, report)
  })
}

test "a transfer in transit is one timing disagreement" with scenarios {
  rows = [
    "Berlin,Boston,receivable,2026-11-02,B1,USD,1000,920",
    "Berlin,Boston,receivable,2026-11-03,B2,USD,2500,2300",
    "Boston,Berlin,payable,2026-11-05,B1,USD,1000,",
    "Boston,Berlin,payable,2026-11-05,B2,USD,2500,",
    "Boston,Berlin,payable,2026-12-30,WIRE-7,USD,-3500,",
    "Berlin,Boston,receivable,2027-01-04,B1,USD,-1000,-915",
    "Berlin,Boston,receivable,2027-01-04,B3,USD,800,732",
    "Berlin,Boston,receivable,2027-01-04,B2,USD,-2500,-2287.50",
  ]
  report = """
    Sister company balances at 2026-12-31
    Pairs that disagree: 1 of 1

    Receivable minus payable, in EUR at closing rates
    Seller  Buyer   Receivable  Payable  Difference  Exchange    Timing  Wrong sister  Disputed  One-sided  Rounding
    Berlin  Boston    3,220.00        -    3,220.00         -  3,220.00             -         -          -         -
    Total             3,220.00        -    3,220.00         -  3,220.00             -         -          -         -

    Disagreements in the original currency
    Seller  Buyer   Cause     Difference  Why
    Berlin  Boston  Timing  3,500.00 USD  Entries dated after month end close the gap (matched as a batch)
                                            Boston: -3,500.00 USD on 2026-12-30, WIRE-7 (ledger.csv:6)
                                            Berlin: -1,000.00 USD on 2027-01-04, B1 (ledger.csv:7)
                                            Berlin: -2,500.00 USD on 2027-01-04, B2 (ledger.csv:9)

    Draft adjusting entries, where the books of the seller prevail
    Entry  Date        Company  Account               Sister     Debit    Credit       Memo
        1  2026-12-31  Boston   Intercompany payable  Berlin            3,500.00  USD  Bridge month end
                                In transit            Berlin  3,500.00            USD    3,500.00 USD, WIRE-7
        2  2027-01-01  Boston   Intercompany payable  Berlin  3,500.00            USD  Reverse the month-end bridge
                                In transit            Berlin            3,500.00  USD    3,500.00 USD, WIRE-7
    """
  with_books(city_books(rows), () => {
    expect run_close("ledger.csv --batches") == reported(1, report)
  })
}

test "a batch in transit is bridged under its first reference" with scenarios {
  rows = [
    "Berlin,Paris,receivable,2026-11-02,A1,EUR,100,",
    "Berlin,Paris,receivable,2026-11-03,A2,EUR,200,",
    "Berlin,Paris,receivable,2026-11-04,A3,EUR,450,",
    "Paris,Berlin,payable,2026-11-05,A1,EUR,100,",
    "Paris,Berlin,payable,2026-11-05,A2,EUR,200,",
    "Paris,Berlin,payable,2026-11-05,A3,EUR,450,",
    "Paris,Berlin,payable,2026-12-30,A2,EUR,-200,",
    "Paris,Berlin,payable,2026-12-30,A1,EUR,-100,",
    "Berlin,Paris,receivable,2027-01-04,BANK-9,EUR,-300,",
  ]
  report = """
    Sister company balances at 2026-12-31
    Pairs that disagree: 1 of 1

    Receivable minus payable, in EUR at closing rates
    Seller  Buyer  Receivable  Payable  Difference  Exchange  Timing  Wrong sister  Disputed  One-sided  Rounding
    Berlin  Paris      750.00   450.00      300.00         -  300.00             -         -          -         -
    Total              750.00   450.00      300.00         -  300.00             -         -          -         -

    Disagreements in the original currency
    Seller  Buyer  Cause   Difference  Why
    Berlin  Paris  Timing  300.00 EUR  Entries dated after month end close the gap (matched as a batch)
                                         Paris: -200.00 EUR on 2026-12-30, A2 (ledger.csv:8)
                                         Paris: -100.00 EUR on 2026-12-30, A1 (ledger.csv:9)
                                         Berlin: -300.00 EUR on 2027-01-04, BANK-9 (ledger.csv:10)

    Draft adjusting entries, where the books of the seller prevail
    Entry  Date        Company  Account               Sister   Debit  Credit       Memo
        1  2026-12-31  Paris    Intercompany payable  Berlin          300.00  EUR  Bridge month end
                                In transit            Berlin  300.00          EUR    300.00 EUR, A2
        2  2027-01-01  Paris    Intercompany payable  Berlin  300.00          EUR  Reverse the month-end bridge
                                In transit            Berlin          300.00  EUR    300.00 EUR, A2
    """
  with_books(city_books(rows), () => {
    expect run_close("ledger.csv --batches") == reported(1, report)
  })
}

test "a transfer that's a cent short, or outside the window, stays one-sided" with scenarios {
  rows = [
    "Berlin,Paris,receivable,2026-11-02,A1,EUR,100,",
    "Berlin,Paris,receivable,2026-11-03,A2,EUR,200,",
    "Berlin,Paris,receivable,2026-11-04,A3,EUR,450,",
    "Paris,Berlin,payable,2026-11-05,A1,EUR,100,",
    "Paris,Berlin,payable,2026-11-05,A2,EUR,200,",
    "Paris,Berlin,payable,2026-11-05,A3,EUR,450,",
    "Paris,Berlin,payable,2026-12-10,PAY-1,EUR,-299.99,",
    "Berlin,Paris,receivable,2026-12-11,A1,EUR,-100,",
    "Berlin,Paris,receivable,2026-12-11,A2,EUR,-200,",
    "Paris,Berlin,receivable,2026-12-01,P1,EUR,70,",
    "Paris,Berlin,receivable,2026-12-01,P2,EUR,90,",
    "Berlin,Paris,payable,2026-12-05,AP-4,EUR,160,",
  ]
  report = """
    Sister company balances at 2026-12-31
    Pairs that disagree: 2 of 2

    Receivable minus payable, in EUR at closing rates
    Seller  Buyer   Receivable  Payable  Difference  Exchange  Timing  Wrong sister  Disputed  One-sided  Rounding
    Berlin  Paris       450.00   450.01       -0.01         -       -             -         -      -0.01         -
    Paris   Berlin      160.00   160.00           -         -       -             -         -          -         -
    Total               610.00   610.01       -0.01         -       -             -         -      -0.01         -

    Disagreements in the original currency
    Seller  Buyer   Cause       Difference  Why
    Berlin  Paris   One-sided   299.99 EUR  Only Paris has booked it
                                              Paris: -299.99 EUR on 2026-12-10, PAY-1 (ledger.csv:8)
    Berlin  Paris   One-sided  -100.00 EUR  Only Berlin has booked it
                                              Berlin: -100.00 EUR on 2026-12-11, A1 (ledger.csv:9)
    Berlin  Paris   One-sided  -200.00 EUR  Only Berlin has booked it
                                              Berlin: -200.00 EUR on 2026-12-11, A2 (ledger.csv:10)
    Paris   Berlin  One-sided    70.00 EUR  Only Paris has booked it
                                              Paris: 70.00 EUR on 2026-12-01, P1 (ledger.csv:11)
    Paris   Berlin  One-sided    90.00 EUR  Only Paris has booked it
                                              Paris: 90.00 EUR on 2026-12-01, P2 (ledger.csv:12)
    Paris   Berlin  One-sided  -160.00 EUR  Only Berlin has booked it
                                              Berlin: 160.00 EUR on 2026-12-05, AP-4 (ledger.csv:13)

    Draft adjusting entries, where the books of the seller prevail
    Entry  Date        Company  Account                Sister   Debit  Credit       Memo
        1  2026-12-31  Berlin   Intercompany payable   Paris            70.00  EUR  Follow the prevailing books
                                Intercompany suspense  Paris    70.00          EUR    70.00 EUR, P1
        2  2026-12-31  Berlin   Intercompany payable   Paris            90.00  EUR  Follow the prevailing books
                                Intercompany suspense  Paris    90.00          EUR    90.00 EUR, P2
        3  2026-12-31  Berlin   Intercompany payable   Paris   160.00          EUR  Follow the prevailing books
                                Intercompany suspense  Paris           160.00  EUR    160.00 EUR, AP-4
        4  2026-12-31  Paris    Intercompany payable   Berlin          299.99  EUR  Follow the prevailing books
                                Intercompany suspense  Berlin  299.99          EUR    299.99 EUR, PAY-1
        5  2026-12-31  Paris    Intercompany payable   Berlin  100.00          EUR  Follow the prevailing books
                                Intercompany suspense  Berlin          100.00  EUR    100.00 EUR, A1
        6  2026-12-31  Paris    Intercompany payable   Berlin  200.00          EUR  Follow the prevailing books
                                Intercompany suspense  Berlin          200.00  EUR    200.00 EUR, A2
    """
  with_books(city_books(rows), () => {
    expect run_close("ledger.csv --batches --window 3") == reported(1, report)
  })
}

test "a batch that's taken back next month reads like any reversal" with scenarios {
  rows = ["FR<DE 12-30 A 1 EUR", "FR<DE 12-30 B 2 EUR", "FR<DE 01-20 B -3 EUR"]
  with_books(sample_books(rows), () => {
    expect run_close("ledger.csv --batches --matches out").stdout
      .contains("-3.00 EUR  Reversed after month end\n")
    expect saved_rows("out")[1..].count(row => row.starts_with("3,reversal,timing,")) == 3
  })
}

test "a move's new line and its bridge take the reference of next month's batch" with scenarios {
  rows = [
    "DE>FR 01-02 - -1 EUR",
    "DE>FR 01-02 B -2 EUR",
    "FR<JP 12-30 X -7 EUR",
    "DE>FR 01-02 A -4 EUR",
  ]
  with_books(sample_books(rows), () => {
    printed = run_close("ledger.csv --batches --journal journal --matches matches").stdout
    expect printed.count("FR named JP in place of DE (matched as a batch)\n") == 2
    expect printed.count("Entries dated after month end close the gap (matched as a batch)\n") == 1
    expect saved_rows("journal")[1..].filter(row => row.contains("payable")) == [
      "1,2026-12-31,FR,Intercompany payable,DE,EUR,,7.00,EUR,-7.00,B,Bridge month end",
      "2,2027-01-01,FR,Intercompany payable,DE,EUR,7.00,,EUR,7.00,B,Reverse the month-end bridge",
      "3,2026-12-31,FR,Intercompany payable,JP,EUR,,7.00,EUR,-7.00,X,Move to the right sister",
      "3,2026-12-31,FR,Intercompany payable,DE,EUR,7.00,,EUR,7.00,B,Move to the right sister",
    ]
    expect saved_rows("matches")[1..].count(row => row.starts_with("3,batch,")) == 4
  })
}

test "next month's transfer under the wrong sister is timing for now" with scenarios {
  rows = ["DE>FR 12-30 A -1 EUR", "DE>FR 12-30 B -2 EUR", "FR<JP 01-02 X -3 EUR"]
  with_books(sample_books(rows), () => {
    printed = run_close("ledger.csv --batches").stdout
    expect printed.contains(
      "-3.00 EUR  Booked after month end, but FR named JP in place of DE (matched as a batch)\n"
    )
    expect printed.contains("3.00 EUR, A\n") and not printed.contains("Move to the right sister")
  })
}

test "a transfer under the wrong sister is moved to its batch" with scenarios {
  rows = [
    "Berlin,Paris,receivable,2026-11-02,A1,EUR,100,",
    "Berlin,Paris,receivable,2026-11-03,A2,EUR,200,",
    "Berlin,Paris,receivable,2026-11-04,A3,EUR,450,",
    "Paris,Berlin,payable,2026-11-05,A1,EUR,100,",
    "Paris,Berlin,payable,2026-11-05,A2,EUR,200,",
    "Paris,Berlin,payable,2026-11-05,A3,EUR,450,",
    "Boston,Paris,receivable,2026-11-09,U1,EUR,920,1000",
    "Paris,Boston,payable,2026-11-10,U1,EUR,920,",
    "Paris,Boston,payable,2026-12-14,PAY-1,EUR,-300,",
    "Berlin,Paris,receivable,2026-12-16,A1,EUR,-100,",
    "Berlin,Paris,receivable,2026-12-16,A2,EUR,-200,",
  ]
  report = """
    Sister company balances at 2026-12-31
    Pairs that disagree: 2 of 2

    Receivable minus payable, in EUR at closing rates
    Seller  Buyer  Receivable   Payable  Difference  Exchange  Timing  Wrong sister  Disputed  One-sided  Rounding
    Berlin  Paris      450.00    750.00     -300.00         -       -       -300.00         -          -         -
    Boston  Paris      920.00    620.00      300.00         -       -        300.00         -          -         -
    Total            1,370.00  1,370.00           -         -       -             -         -          -         -

    Disagreements in the original currency
    Seller  Buyer  Cause          Difference  Why
    Berlin  Paris  Wrong sister  -300.00 EUR  Paris named Boston in place of Berlin (matched as a batch)
                                                Paris: -300.00 EUR on 2026-12-14, PAY-1 (ledger.csv:10)
                                                Berlin: -100.00 EUR on 2026-12-16, A1 (ledger.csv:11)
                                                Berlin: -200.00 EUR on 2026-12-16, A2 (ledger.csv:12)
    Boston  Paris  Wrong sister   300.00 EUR  Paris named Boston in place of Berlin (matched as a batch)
                                                Paris: -300.00 EUR on 2026-12-14, PAY-1 (ledger.csv:10)
                                                Berlin: -100.00 EUR on 2026-12-16, A1 (ledger.csv:11)
                                                Berlin: -200.00 EUR on 2026-12-16, A2 (ledger.csv:12)

    Draft adjusting entries, where the books of the seller prevail
    Entry  Date        Company  Account               Sister   Debit  Credit       Memo
        1  2026-12-31  Paris    Intercompany payable  Boston          300.00  EUR  Move to the right sister
                                Intercompany payable  Berlin  300.00          EUR    300.00 EUR, PAY-1
    """
  with_books(city_books(rows), () => {
    expect run_close("ledger.csv --batches") == reported(1, report)
  })
}
