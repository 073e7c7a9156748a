// What's reported, drafted and saved with --batches.
import server/scenarios
import ../close { batched, Comparison, causes, gaps_by_cause, posted, reconcile }
import ../drafts { Rule }
import ../fixtures { january, row }
import ../main { city_books, reported, run_close, sample_books, saved_rows, with_books }
import ../matching
import ./scribbles { Code, Name, Scribble, Search, scribbled }
import ./stories { Sale, Story }

test "a transfer is matched with the invoices that it pays, net of credit notes" with scenarios {
  rows = [
    "Berlin,Paris,receivable,2026-11-02,A1,EUR,100,",
    "Berlin,Paris,receivable,2026-11-03,A2,EUR,200,",
    "Berlin,Paris,receivable,2026-11-04,A3,EUR,450,",
    "Paris,Berlin,payable,2026-11-05,A1,EUR,100,",
    "Paris,Berlin,payable,2026-11-05,A2,EUR,200,",
    "Paris,Berlin,payable,2026-11-05,A3,EUR,450,",
    "Berlin,Paris,receivable,2026-11-20,C1,EUR,-30,",
    "Paris,Berlin,payable,2026-11-20,C1,EUR,-30,",
    "Paris,Berlin,payable,2026-12-10,PAY-1,EUR,-270,",
    "Berlin,Paris,receivable,2026-12-20,A1,EUR,-100,",
    "Berlin,Paris,receivable,2026-12-20,A2,EUR,-200,",
    "Berlin,Paris,receivable,2026-12-20,C1,EUR,30,",
    "Paris,Berlin,receivable,2026-11-09,P1,EUR,70,",
    "Paris,Berlin,receivable,2026-11-10,P2,EUR,90,",
    "Berlin,Paris,payable,2026-11-11,P1,EUR,70,",
    "Berlin,Paris,payable,2026-11-11,P2,EUR,90,",
    "Berlin,Paris,payable,2026-12-01,P1,EUR,-160,",
    "Paris,Berlin,receivable,2026-12-22,P1,EUR,-70,",
    "Paris,Berlin,receivable,2026-12-22,P2,EUR,-90,",
  ]
  report = """
    Sister company balances at 2026-12-31
    Pairs that disagree: 0 of 2

    Nothing to adjust.
    """
  with_books(city_books(rows), () => {
    expect run_close("ledger.csv --batches") == reported(0, report)
  })
}

test "a batch is bridged once, under its first reference, and is saved as one match"
    with scenarios {
  rows = [
    "FR<DE 12-30 - -1 EUR",
    "FR<DE 12-30 B -2 EUR",
    "DE>FR 01-20 A -7 EUR",
    "FR<DE 12-30 A -4 EUR",
  ]
  with_books(sample_books(rows), () => {
    expect run_close("ledger.csv --batches --journal journal --matches matches").stdout
      .contains("7.00 EUR  Entries dated after month end close the gap (matched as a batch)\n")
    expect saved_rows("journal")[1..].filter(row => row.contains("payable")) == [
      "1,2026-12-31,FR,Intercompany payable,DE,EUR,,7.00,EUR,-7.00,B,Bridge month end",
      "2,2027-01-01,FR,Intercompany payable,DE,EUR,7.00,,EUR,7.00,B,Reverse the month-end bridge",
    ]
    expect saved_rows("matches")[1..].count(row => row.starts_with("3,batch,timing,")) == 4
  })
}

test "a transfer in transit is one timing disagreement" with scenarios {
  rows = [
    "Berlin,Boston,receivable,2026-11-02,B1,USD,1000,920",
    "Berlin,Boston,receivable,2026-11-03,B2,USD,2500,2300",
    "Boston,Berlin,payable,2026-11-05,B1,USD,1000,",
    "Boston,Berlin,payable,2026-11-05,B2,USD,2500,",
    "Boston,Berlin,payable,2026-12-30,WIRE-7,USD,-3500,",
    "Berlin,Boston,receivable,2027-01-04,B1,USD,-1000,-915",
    "Berlin,Boston,receivable,2027-01-04,B3,USD,800,732",
    "Berlin,Boston,receivable,2027-01-04,B2,USD,-2500,-2287.50",
  ]
  report = """
    Sister company balances at 2026-12-31
    Pairs that disagree: 1 of 1

    Receivable minus payable, in EUR at closing rates
    Seller  Buyer   Receivable  Payable  Difference  Exchange    Timing  Wrong sister  Disputed  One-sided  Rounding
    Berlin  Boston    3,220.00        -    3,220.00         -  3,220.00             -         -          -         -
    Total             3,220.00        -    3,220.00         -  3,220.00             -         -          -         -

    Disagreements in the original currency
    Seller  Buyer   Cause     Difference  Why
    Berlin  Boston  Timing  3,500.00 USD  Entries dated after month end close the gap (matched as a batch)
                                            Boston: -3,500.00 USD on 2026-12-30, WIRE-7 (ledger.csv:6)
                                            Berlin: -1,000.00 USD on 2027-01-04, B1 (ledger.csv:7)
                                            Berlin: -2,500.00 USD on 2027-01-04, B2 (ledger.csv:9)

    Draft adjusting entries, where the books of the seller prevail
    Entry  Date        Company  Account               Sister     Debit    Credit       Memo
        1  2026-12-31  Boston   Intercompany payable  Berlin            3,500.00  USD  Bridge month end
                                In transit            Berlin  3,500.00            USD    3,500.00 USD, WIRE-7
        2  2027-01-01  Boston   Intercompany payable  Berlin  3,500.00            USD  Reverse the month-end bridge
                                In transit            Berlin            3,500.00  USD    3,500.00 USD, WIRE-7
    """
  with_books(city_books(rows), () => {
    expect run_close("ledger.csv --batches") == reported(1, report)
  })
}

test "a batch in transit is bridged under its first reference" with scenarios {
  rows = [
    "Berlin,Paris,receivable,2026-11-02,A1,EUR,100,",
    "Berlin,Paris,receivable,2026-11-03,A2,EUR,200,",
    "Berlin,Paris,receivable,2026-11-04,A3,EUR,450,",
    "Paris,Berlin,payable,2026-11-05,A1,EUR,100,",
    "Paris,Berlin,payable,2026-11-05,A2,EUR,200,",
    "Paris,Berlin,payable,2026-11-05,A3,EUR,450,",
    "Paris,Berlin,payable,2026-12-30,A2,EUR,-200,",
    "Paris,Berlin,payable,2026-12-30,A1,EUR,-100,",
    "Berlin,Paris,receivable,2027-01-04,BANK-9,EUR,-300,",
  ]
  report = """
    Sister company balances at 2026-12-31
    Pairs that disagree: 1 of 1

    Receivable minus payable, in EUR at closing rates
    Seller  Buyer  Receivable  Payable  Difference  Exchange  Timing  Wrong sister  Disputed  One-sided  Rounding
    Berlin  Paris      750.00   450.00      300.00         -  300.00             -         -          -         -
    Total              750.00   450.00      300.00         -  300.00             -         -          -         -

    Disagreements in the original currency
    Seller  Buyer  Cause   Difference  Why
    Berlin  Paris  Timing  300.00 EUR  Entries dated after month end close the gap (matched as a batch)
                                         Paris: -200.00 EUR on 2026-12-30, A2 (ledger.csv:8)
                                         Paris: -100.00 EUR on 2026-12-30, A1 (ledger.csv:9)
                                         Berlin: -300.00 EUR on 2027-01-04, BANK-9 (ledger.csv:10)

    Draft adjusting entries, where the books of the seller prevail
    Entry  Date        Company  Account               Sister   Debit  Credit       Memo
        1  2026-12-31  Paris    Intercompany payable  Berlin          300.00  EUR  Bridge month end
                                In transit            Berlin  300.00          EUR    300.00 EUR, A2
        2  2027-01-01  Paris    Intercompany payable  Berlin  300.00          EUR  Reverse the month-end bridge
                                In transit            Berlin          300.00  EUR    300.00 EUR, A2
    """
  with_books(city_books(rows), () => {
    expect run_close("ledger.csv --batches") == reported(1, report)
  })
}

test "a transfer that's a cent short, or outside the window, stays one-sided" with scenarios {
  rows = [
    "Berlin,Paris,receivable,2026-11-02,A1,EUR,100,",
    "Berlin,Paris,receivable,2026-11-03,A2,EUR,200,",
    "Berlin,Paris,receivable,2026-11-04,A3,EUR,450,",
    "Paris,Berlin,payable,2026-11-05,A1,EUR,100,",
    "Paris,Berlin,payable,2026-11-05,A2,EUR,200,",
    "Paris,Berlin,payable,2026-11-05,A3,EUR,450,",
    "Paris,Berlin,payable,2026-12-10,PAY-1,EUR,-299.99,",
    "Berlin,Paris,receivable,2026-12-11,A1,EUR,-100,",
    "Berlin,Paris,receivable,2026-12-11,A2,EUR,-200,",
    "Paris,Berlin,receivable,2026-12-01,P1,EUR,70,",
    "Paris,Berlin,receivable,2026-12-01,P2,EUR,90,",
    "Berlin,Paris,payable,2026-12-05,AP-4,EUR,160,",
  ]
  report = """
    Sister company balances at 2026-12-31
    Pairs that disagree: 2 of 2

    Receivable minus payable, in EUR at closing rates
    Seller  Buyer   Receivable  Payable  Difference  Exchange  Timing  Wrong sister  Disputed  One-sided  Rounding
    Berlin  Paris       450.00   450.01       -0.01         -       -             -         -      -0.01         -
    Paris   Berlin      160.00   160.00           -         -       -             -         -          -         -
    Total               610.00   610.01       -0.01         -       -             -         -      -0.01         -

    Disagreements in the original currency
    Seller  Buyer   Cause       Difference  Why
    Berlin  Paris   One-sided   299.99 EUR  Only Paris has booked it
                                              Paris: -299.99 EUR on 2026-12-10, PAY-1 (ledger.csv:8)
    Berlin  Paris   One-sided  -100.00 EUR  Only Berlin has booked it
                                              Berlin: -100.00 EUR on 2026-12-11, A1 (ledger.csv:9)
    Berlin  Paris   One-sided  -200.00 EUR  Only Berlin has booked it
                                              Berlin: -200.00 EUR on 2026-12-11, A2 (ledger.csv:10)
    Paris   Berlin  One-sided    70.00 EUR  Only Paris has booked it
                                              Paris: 70.00 EUR on 2026-12-01, P1 (ledger.csv:11)
    Paris   Berlin  One-sided    90.00 EUR  Only Paris has booked it
                                              Paris: 90.00 EUR on 2026-12-01, P2 (ledger.csv:12)
    Paris   Berlin  One-sided  -160.00 EUR  Only Berlin has booked it
                                              Berlin: 160.00 EUR on 2026-12-05, AP-4 (ledger.csv:13)

    Draft adjusting entries, where the books of the seller prevail
    Entry  Date        Company  Account                Sister   Debit  Credit       Memo
        1  2026-12-31  Berlin   Intercompany payable   Paris            70.00  EUR  Follow the prevailing books
                                Intercompany suspense  Paris    70.00          EUR    70.00 EUR, P1
        2  2026-12-31  Berlin   Intercompany payable   Paris            90.00  EUR  Follow the prevailing books
                                Intercompany suspense  Paris    90.00          EUR    90.00 EUR, P2
        3  2026-12-31  Berlin   Intercompany payable   Paris   160.00          EUR  Follow the prevailing books
                                Intercompany suspense  Paris           160.00  EUR    160.00 EUR, AP-4
        4  2026-12-31  Paris    Intercompany payable   Berlin          299.99  EUR  Follow the prevailing books
                                Intercompany suspense  Berlin  299.99          EUR    299.99 EUR, PAY-1
        5  2026-12-31  Paris    Intercompany payable   Berlin  100.00          EUR  Follow the prevailing books
                                Intercompany suspense  Berlin          100.00  EUR    100.00 EUR, A1
        6  2026-12-31  Paris    Intercompany payable   Berlin  200.00          EUR  Follow the prevailing books
                                Intercompany suspense  Berlin          200.00  EUR    200.00 EUR, A2
    """
  with_books(city_books(rows), () => {
    expect run_close("ledger.csv --batches --window 3") == reported(1, report)
  })
}

test "a batch that's taken back next month reads like any reversal" with scenarios {
  rows = ["FR<DE 12-30 A 1 EUR", "FR<DE 12-30 B 2 EUR", "FR<DE 01-20 B -3 EUR"]
  with_books(sample_books(rows), () => {
    expect run_close("ledger.csv --batches --matches out").stdout
      .contains("-3.00 EUR  Reversed after month end\n")
    expect saved_rows("out")[1..].count(row => row.starts_with("3,reversal,timing,")) == 3
  })
}

test "a move's new line and its bridge take the reference of next month's batch" with scenarios {
  rows = [
    "DE>FR 01-02 - -1 EUR",
    "DE>FR 01-02 B -2 EUR",
    "FR<JP 12-30 X -7 EUR",
    "DE>FR 01-02 A -4 EUR",
  ]
  with_books(sample_books(rows), () => {
    printed = run_close("ledger.csv --batches --journal journal --matches matches").stdout
    expect printed.count("FR named JP in place of DE (matched as a batch)\n") == 2
    expect printed.count("Entries dated after month end close the gap (matched as a batch)\n") == 1
    expect saved_rows("journal")[1..].filter(row => row.contains("payable")) == [
      "1,2026-12-31,FR,Intercompany payable,DE,EUR,,7.00,EUR,-7.00,B,Bridge month end",
      "2,2027-01-01,FR,Intercompany payable,DE,EUR,7.00,,EUR,7.00,B,Reverse the month-end bridge",
      "3,2026-12-31,FR,Intercompany payable,JP,EUR,,7.00,EUR,-7.00,X,Move to the right sister",
      "3,2026-12-31,FR,Intercompany payable,DE,EUR,7.00,,EUR,7.00,B,Move to the right sister",
    ]
    expect saved_rows("matches")[1..].count(row => row.starts_with("3,batch,")) == 4
  })
}

test "next month's transfer under the wrong sister is timing for now" with scenarios {
  rows = ["DE>FR 12-30 A -1 EUR", "DE>FR 12-30 B -2 EUR", "FR<JP 01-02 X -3 EUR"]
  with_books(sample_books(rows), () => {
    printed = run_close("ledger.csv --batches").stdout
    expect printed.contains(
      "-3.00 EUR  Booked after month end, but FR named JP in place of DE (matched as a batch)\n"
    )
    expect printed.contains("3.00 EUR, A\n") and not printed.contains("Move to the right sister")
  })
}

test "a transfer under the wrong sister is moved to its batch" with scenarios {
  rows = [
    "Berlin,Paris,receivable,2026-11-02,A1,EUR,100,",
    "Berlin,Paris,receivable,2026-11-03,A2,EUR,200,",
    "Berlin,Paris,receivable,2026-11-04,A3,EUR,450,",
    "Paris,Berlin,payable,2026-11-05,A1,EUR,100,",
    "Paris,Berlin,payable,2026-11-05,A2,EUR,200,",
    "Paris,Berlin,payable,2026-11-05,A3,EUR,450,",
    "Boston,Paris,receivable,2026-11-09,U1,EUR,920,1000",
    "Paris,Boston,payable,2026-11-10,U1,EUR,920,",
    "Paris,Boston,payable,2026-12-14,PAY-1,EUR,-300,",
    "Berlin,Paris,receivable,2026-12-16,A1,EUR,-100,",
    "Berlin,Paris,receivable,2026-12-16,A2,EUR,-200,",
  ]
  report = """
    Sister company balances at 2026-12-31
    Pairs that disagree: 2 of 2

    Receivable minus payable, in EUR at closing rates
    Seller  Buyer  Receivable   Payable  Difference  Exchange  Timing  Wrong sister  Disputed  One-sided  Rounding
    Berlin  Paris      450.00    750.00     -300.00         -       -       -300.00         -          -         -
    Boston  Paris      920.00    620.00      300.00         -       -        300.00         -          -         -
    Total            1,370.00  1,370.00           -         -       -             -         -          -         -

    Disagreements in the original currency
    Seller  Buyer  Cause          Difference  Why
    Berlin  Paris  Wrong sister  -300.00 EUR  Paris named Boston in place of Berlin (matched as a batch)
                                                Paris: -300.00 EUR on 2026-12-14, PAY-1 (ledger.csv:10)
                                                Berlin: -100.00 EUR on 2026-12-16, A1 (ledger.csv:11)
                                                Berlin: -200.00 EUR on 2026-12-16, A2 (ledger.csv:12)
    Boston  Paris  Wrong sister   300.00 EUR  Paris named Boston in place of Berlin (matched as a batch)
                                                Paris: -300.00 EUR on 2026-12-14, PAY-1 (ledger.csv:10)
                                                Berlin: -100.00 EUR on 2026-12-16, A1 (ledger.csv:11)
                                                Berlin: -200.00 EUR on 2026-12-16, A2 (ledger.csv:12)

    Draft adjusting entries, where the books of the seller prevail
    Entry  Date        Company  Account               Sister   Debit  Credit       Memo
        1  2026-12-31  Paris    Intercompany payable  Boston          300.00  EUR  Move to the right sister
                                Intercompany payable  Berlin  300.00          EUR    300.00 EUR, PAY-1
    """
  with_books(city_books(rows), () => {
    expect run_close("ledger.csv --batches") == reported(1, report)
  })
}

test "--batches changes no pair's receivable, payable, difference or exchange" (
  scribbles: List<Scribble>,
  search: Search,
) {
  rows = scribbled(scribbles)
  with_batches = reconcile(rows, :seller, matching.Options { ..search.options(), batches: true })
  without = reconcile(rows, :seller, matching.Options { ..search.options(), batches: false })
  expect with_batches.pair_count == without.pair_count
  expect without.verdicts.all(verdict => verdict.basis != :batch)
  for (one, other) in [(with_batches, without), (without, with_batches)] {
    for Comparison { pair, row: shown, .. } in one.on_grid {
      // A pair that's only listed for mistakes that offset each other may come to agree.
      theirs = other.on_grid.first_where(each => each.pair == pair)?.row else {
        expect shown.difference == 0 and shown.exchange == 0
        continue
      }

      expect (shown.receivable, shown.payable, shown.difference, shown.exchange)
        == (theirs.receivable, theirs.payable, theirs.difference, theirs.exchange)
    }
  }
}

// One transfer that pays several invoices, which both companies have booked.
type Mishap = nothing | lines_are_late | transfer_is_late | wrong_sister

data PaymentRun {
  sale: Sale,  // Only its companies, its currency and whose books have the transfer count.
  mishap: Mishap,
  quotes_an_invoice: Bool,
  nets_a_credit_note: Bool,
}

// Each run has a pair or a currency of its own, or else two would make one batch.
fn story_of_payments(runs: [PaymentRun]) -> Story {
  var story = Story {}, taken = Set<(Name, Name, Code)>()
  for number, run in runs {
    Sale { seller, buyer, code, .. } = run.sale
    if seller == buyer or not taken.add((seller, buyer, code)) { continue }
    (itemized, lumped, sign) = (run.sale.proper_books(), run.sale.slipping_books(), run.sale.sign())
    var amounts: List<Int> = [1000 * (number + 1), 100 + number]
    if run.nets_a_credit_note { amounts.push(-10 - number) }
    lines_day = if run.mishap == :lines_are_late { "01-03" } else { "12-29" }
    for at, amount in amounts {
      for books in [run.sale.sellers_books(), run.sale.buyers_books()] {
        story.rows.push(row("{books} 11-02 R{number}x{at} {amount} {code.text}"))
      }

      story.rows.push(row("{itemized} {lines_day} R{number}x{at} {-amount} {code.text}"))
    }

    total = amounts.sum()
    books = if run.mishap == :wrong_sister { run.sale.misnamed_books() } else { lumped }
    day = if run.mishap == :transfer_is_late { "01-03" } else { "12-30" }
    reference = if run.quotes_an_invoice { "R{number}x1" } else { "PAY{number}" }
    story.rows.push(row("{books} {day} {reference} {-total} {code.text}"))
    match run.mishap {
      :nothing => {}
      :lines_are_late => story.note(seller, buyer, :timing, code, sign * total)
      :transfer_is_late => story.note(seller, buyer, :timing, code, -sign * total)
      :wrong_sister => story.note_wrong_sister(run.sale, -total)
    }
  }

  story.expected.retain((_, amount) => amount != 0)
  story
}

test "each transfer for a batch is given its cause, and is settled once the drafts are posted" (
  runs: List<PaymentRun>,
  rule: Rule,
) {
  story = story_of_payments(runs)
  close = reconcile(story.rows, rule, batched)
  expect gaps_by_cause(close) == story.expected

  rows = posted(story.rows, close.drafts)
  again = reconcile(rows, rule, batched)
  expect gaps_by_cause(again).is_empty()
  expect again.drafts == []
  expect causes(reconcile(rows, :seller, batched, january)) == []
}
