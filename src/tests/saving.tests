// What --journal and --matches save, and which files they may replace.
import csv
import server/scenarios { read_file, read_file_bytes, write_file }
import ../close { reconcile }
import ../fixtures
import ../main { city_books, refused, reported, run_close, sample_books, saved_rows, with_books }
import ../trail
import ./scribbles { Scribble, scribbled }

test "the journal is saved as CSV, in which no reference can run as a formula" with scenarios {
  with_books(sample_books(["JP>DE 12-01 =A 100 USD 14682", "DE<JP 12-01 =A 90 USD 81"]), () => {
    expect run_close("ledger.csv --journal out", rule: "buyer").exit_code == 1
    expect saved_rows("out")[1..] == [
      "1,2026-12-31,JP,Intercompany receivable,DE,JPY,,1468,USD,-10.00,'=A,Take the prevailing amount",
      "1,2026-12-31,JP,Intercompany suspense,DE,JPY,1468,,USD,10.00,'=A,Take the prevailing amount",
    ]
  })
}

test "the audit trail has every entry, and says how it was matched" with scenarios {
  rows = [
    "DE>FR 12-01 A 5 EUR",
    "DE>FR 12-31 B 9 EUR",
    "FR<DE 12-02 X 5 EUR",
    "FR<DE 01-02 B 8 EUR",
    "FR<DE 01-03 C 1 EUR",
  ]
  with_books(sample_books(rows), () => {
    expect run_close("ledger.csv --matches out").exit_code == 1
    expect (read_file("out") else "").lines()[1..] == [
      "1,amount_and_date,agreed,DE,FR,receivable,2026-12-01,A,EUR,5.00,ledger.csv:2",
      "2,reference,timing disputed,DE,FR,receivable,2026-12-31,B,EUR,9.00,ledger.csv:3",
      "1,amount_and_date,agreed,FR,DE,payable,2026-12-02,X,EUR,5.00,ledger.csv:4",
      "2,reference,timing disputed,FR,DE,payable,2027-01-02,B,EUR,8.00,ledger.csv:5",
      "5,unmatched,next_month,FR,DE,payable,2027-01-03,C,EUR,1.00,ledger.csv:6",
    ]
  })
}

test "the audit trail has each row of the ledger once, as it was given" (
  scribbles: List<Scribble>,
) {
  rows = scribbled(scribbles)
  saved = csv.rows(trail.csv_text(reconcile(rows, :seller)), ',')[1..]
  expect saved.size == rows.size
  for at, cells in saved {
    expect cells[3..10].join(",").trim_suffix(".00") == rows[at].cut_last(',').0
    expect cells[10] == "ledger:{at + 2}"
  }
}

test "a mistake in the last ledger leaves the saved files as they were" with scenarios {
  with_books(sample_books(["DE>FR 12-01 A 5 EUR"]), () => {
    write_file("second", "{fixtures.header}\n{fixtures.row("FR<DE 12-01 A 5.001 EUR")}")
    for output in ["journal", "matches"] { write_file("{output}", "last month's") }
    expect run_close("ledger.csv second --journal journal --matches matches")
      == refused(`second:3: "5.001" isn't an amount of EUR such as -1234.56`)
    expect read_file("journal") == "last month's" and read_file("matches") == "last month's"
  })
}

test "the journal never replaces an input, and bad input leaves none" with scenarios {
  with_books(sample_books(["DE>FR 12-01 A 5.001 EUR"]), () => {
    for input in ["ledger.csv", "rates", "companies"] {
      expect run_close("ledger.csv --journal ./{input}") == refused("./{input} is given twice")
    }

    expect run_close("ledger.csv --journal out").exit_code == 2
    expect read_file("out") is none
  })
}

test "the audit trail replaces neither an input nor the journal" with scenarios {
  with_books(sample_books([]), () => {
    expect run_close("ledger.csv --matches ledger.csv") == refused("ledger.csv is given twice")
    expect run_close("ledger.csv --journal new --matches ./new") == refused("./new is given twice")
    expect (read_file("new") else "").starts_with("entry,date,")
  })
}

test "an output whose name was left out doesn't replace the first ledger" with scenarios {
  option = each("--journal", "--matches")
  with_books(sample_books(["FR<DE 12-02 INV-1 100 EUR"]), () => {
    berlin = "{fixtures.header}{fixtures.row("DE>FR 12-01 INV-1 100 EUR")}\n"
    write_file("berlin.csv", berlin)
    result = run_close("{option} berlin.csv ledger.csv")
    expect read_file("berlin.csv") == berlin
    expect result == refused("berlin.csv isn't a file that {option} saved, so it won't be replaced")
  })
}

// What a file holds before it's named as an output.
type Held = nothing | a_journal | saved_matches | a_ledger | other(List<u8>)

// What else may have been done to its first line.
type Wear = intact | crlf | marked | no_line_break | cut_short | extra_column | moved_down

fn worn(text: Str, wear: Wear) -> Text {
  (header, some(rest)) = text.cut('\n') else panic("a header ends with a line break")
  match wear {
    :intact => text
    :crlf => "{header}\r\n{rest}"
    :marked => "\u{feff}{header}\r\n{rest}"
    :no_line_break => header
    :cut_short => header[..header.size - 1]
    :extra_column => "{header},side,currency,amount,book_amount\n{rest}"
    :moved_down => "\n{text}"
  }
}

test "a file is only replaced if it's empty or has its option's header, and else neither is saved" (
  files: [(Held?, Wear); 2],
) with scenarios {
  with_books(sample_books(["DE>FR 12-01 A 5 EUR"]), () => {
    plain = run_close("ledger.csv --journal new-journal --matches new-matches")
    names = ["journal", "matches"]
    saved = names.map(name => read_file("new-{name}") else "")
    var in_the_way = List<Text>()
    for at, (found, wear) in files {
      held = found else continue
      contents = match held {
        :nothing => List<u8>()
        :a_journal => concat([worn(saved[0], wear)])
        :saved_matches => concat([worn(saved[1], wear)])
        :a_ledger => concat([worn(read_file("ledger.csv") else "", wear)])
        :other(bytes) => bytes
      }

      write_file("{names[at]}", contents)
      is_own = held == [Held.a_journal, Held.saved_matches][at]
        and wear is :intact | :crlf | :marked | :no_line_break
      if not (is_own or contents.is_empty()) { in_the_way.push(names[at]) }
    }

    before = names.map(name => read_file_bytes("{name}"))
    result = run_close("ledger.csv --journal journal --matches matches")
    if in_the_way.first() is some(name) {
      expect names.map(each => read_file_bytes("{each}")) == before
      expect result == refused("{name} isn't a file that --{name} saved, so it won't be replaced")
    } else {
      expect result == plain and names.map(name => read_file("{name}") else "") == saved
    }
  })
}

const old_journal = """
  entry,date,company,account,sister,book_currency,debit,credit,original_currency,original_amount,reference,memo
  1,2026-11-30,Paris,Intercompany payable,Berlin,EUR,,7.00,EUR,-7.00,Z,Follow the prevailing books
  1,2026-11-30,Paris,Intercompany suspense,Berlin,EUR,7.00,,EUR,7.00,Z,Follow the prevailing books

  """

test "last month's journal is replaced, and keeps none of its drafts" with scenarios {
  rows = [
    "Berlin,Paris,receivable,2026-12-01,A,EUR,100,",
    "Paris,Berlin,payable,2026-12-02,A,EUR,98,",
  ]
  report = """
    Sister company balances at 2026-12-31
    Pairs that disagree: 1 of 1

    Receivable minus payable, in EUR at closing rates
    Seller  Buyer  Receivable  Payable  Difference  Exchange  Timing  Wrong sister  Disputed  One-sided  Rounding
    Berlin  Paris      100.00    98.00        2.00         -       -             -      2.00          -         -
    Total              100.00    98.00        2.00         -       -             -      2.00          -         -

    Disagreements in the original currency
    Seller  Buyer  Cause     Difference  Why
    Berlin  Paris  Disputed    2.00 EUR  The same reference, but another amount or currency
                                           Berlin: 100.00 EUR on 2026-12-01, A (ledger.csv:2)
                                           Paris: 98.00 EUR on 2026-12-02, A (ledger.csv:3)

    Draft adjusting entries, where the books of the seller prevail
    Entry  Date        Company  Account                Sister  Debit  Credit       Memo
        1  2026-12-31  Paris    Intercompany payable   Berlin           2.00  EUR  Take the prevailing amount
                                Intercompany suspense  Berlin   2.00          EUR    2.00 EUR, A
    """
  with_books(city_books(rows), () => {
    write_file("journal.csv", old_journal)
    expect run_close("--tolerance 5 --journal journal.csv ledger.csv") == reported(1, report)
    expect saved_rows("journal.csv") == [
      old_journal.lines()[0],
      "1,2026-12-31,Paris,Intercompany payable,Berlin,EUR,,2.00,EUR,-2.00,A,Take the prevailing amount",
      "1,2026-12-31,Paris,Intercompany suspense,Berlin,EUR,2.00,,EUR,2.00,A,Take the prevailing amount",
    ]
  })
}

test "--matches doesn't replace a journal, and then the new journal isn't saved either"
    with scenarios {
  rows = [
    "Berlin,Paris,receivable,2026-12-01,A,EUR,100,",
    "Paris,Berlin,payable,2026-12-02,A,EUR,98,",
  ]
  with_books(city_books(rows), () => {
    write_file("journal.csv", old_journal)
    expect run_close("--journal new.csv --matches journal.csv ledger.csv")
      == refused("journal.csv isn't a file that --matches saved, so it won't be replaced")
    expect read_file("journal.csv") == old_journal and read_file("new.csv") is none
  })
}
