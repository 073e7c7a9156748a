# sistermatch

Reconciles what the companies of a group say they owe each other at month end. It pairs ledger
entries in their original currency, looks for the leftovers under other sisters, prints each pair's
difference divided by cause, and drafts the adjusting entries.

    stet build
    tmp/main --month 2026-12 --currency EUR --prevails seller \
      --companies example/companies.csv --rates example/rates.csv \
      example/berlin.csv example/boston.csv example/london.csv example/osaka.csv

That prints this grid, then the entries behind each disagreement, and then the drafts
([the whole report](example/report.txt)).

    Receivable minus payable, in EUR at closing rates
    Seller  Buyer   Receivable    Payable  Difference  Exchange     Timing  Wrong sister  Disputed  One-sided  Rounding
    Berlin  Boston   56,540.00  46,000.00   10,540.00   -500.00  11,040.00             -         -          -         -
    Berlin  London    8,400.00   4,800.00    3,600.00         -          -             -  3,600.00          -         -
    Berlin  Osaka     3,000.00          -    3,000.00         -          -      3,000.00         -          -         -
    Boston  London      588.80          -      588.80         -          -             -         -     588.80         -
    London  Osaka            -   3,000.00   -3,000.00         -          -     -3,000.00         -          -         -
    Total            68,528.80  53,800.00   14,728.80   -500.00  11,040.00             -  3,600.00     588.80         -

| Option | |
|-|-|
| `--prevails seller\|buyer\|senior` | Whose books prevail. The senior company is the one that's listed first. |
| `--journal FILE` | Saves the drafts as CSV ([example](example/journal.csv)). |
| `--matches FILE` | Saves every entry as CSV, with what it was matched to and on what evidence. |
| `--window DAYS` | How far apart equal amounts may be dated if their references differ (10). |
| `--transit DAYS` | Takes unmatched entries from this many last days of the month as timing (0). |
| `--batches` | Also matches one entry with [a day's lines](#batches) that add up to it. |
| `--tolerance AMOUNT` | Passes over pairs that [differ by very little](#small-differences), in the group's currency. |

It exits with 0 if there's nothing to adjust, 1 if there are drafts, and 2 if the input is refused or
a file can't be read or saved.

`--journal` and `--matches` only replace an ordinary file if it's empty, or its first line is the
header that the option saves. Any other, such as a ledger, is refused, and then neither is saved.

## The files
All are CSV in UTF-8, with a header. Other columns are ignored. Dates look like 2026-12-31, and
amounts like -1234.50.

- **Companies:** `company,currency`, with the most senior first.
- **Rates:** `date,currency,rate`. A rate is what one unit costs in the group's currency, and the
  last one dated in the month is the closing rate.
- **Ledgers:** `company,sister,side,date,reference,currency,amount,book_amount`, in any number of
  files. `side` is `receivable` or `payable`. `amount` is in the transaction's `currency`, and
  `book_amount` in the company's own, or blank if that's the same. Invoices are positive on both
  sides, and payments and credit notes are negative. Give all the entries that make up the balances,
  and those booked so far in the next month, which are the evidence of timing. Post drafts with
  their references, so that later runs can match them. Plain spaces in a reference are ignored, but
  a no-break or full-width space makes it differ.

## The causes
| Cause | What it means | What's drafted |
|-|-|-|
| Exchange | A book amount isn't its own original amount at the closing rate. | The company that holds the balance revalues it. |
| Timing | Entries dated after month end close the gap. | The company that doesn't prevail bridges it, and reverses that the next day. |
| Wrong sister | The other half is in the books of a company that the entry doesn't name. | The company that named the wrong sister moves the entry. |
| Disputed | The reference is the same, but the amount or the currency isn't. | The company that doesn't prevail takes the difference, against suspense. |
| One-sided | Only one company has the entry. | The company that doesn't prevail books it or takes it back, against suspense. |

Rounding is what's left when each figure is rounded by itself to the group's currency.

## Reversals and payments
The ledgers don't say whether a negative entry is a reversal or a payment. If its entry is left over
too, the two cancel. Otherwise it's taken for a payment, apart from posted bridges and these
two cases, in which it's dated up to month end and would be left without a partner:

- **A rebooking** is a positive entry, then its exact opposite, then a new positive entry in any
  currency. All three are in one company's books up to month end, with the same sister, side and
  nonblank reference, and may be on the same day. If the sister has no entry under that reference in
  the new one's amount and currency, the first two cancel. So 90, -90 and 95 against the sister's 100
  are one dispute of 5.
- **A move** to another sister rests on two entries. If either is taken back in its own books, under
  its reference, it cancels with its reversal, and the move isn't made. That's also so if the entry
  under the wrong sister is dated next month.

These rules can be wrong both ways. A real payment that the sister hasn't booked is taken for a
reversal if a new charge follows under its reference, or if it pays an entry of a move. A real
reversal is taken for a payment if it happens to find a partner, or if the new entry comes before it,
next month, under another reference or not at all. Each pair's difference is still right, but its
causes and drafts may not be.

Equal amounts are matched oldest first, so a missed monthly fee under one reference can pass for
timing: the buyer's January entry is matched with the seller's December one. And a fee of several
lines that's booked late can be one-sided, and not timing, once the next one is charged.

## Payments that only one company quotes
Say Paris books a payment under INV-1, and Berlin books it as PAY-7. If the two are dated within
`--window`, they're matched before anything else, singly or, with `--batches`, as a batch. So the
grid is as if neither had quoted the invoice, and the payment isn't taken for a correction of it.

Where a third entry could as well be the payment's partner, the rule is that **a correction is the
last choice**. That's a negative entry that brings the two companies' charges under its reference,
up to month end, nearer to each other, or that's half of a bridge. Other entries go in the usual
order: the same reference first, then the month's own, and then the oldest.

Its limit is that the ledgers don't say which entries are corrections:
- If one has no rival, it's taken for the partner of any leftover payment of its amount within
  `--window`. The mistake that it put right then comes back, in place of that one-sided payment.
- A real one isn't seen if the sister has as much in charges, as when the next fee is in transit.
  It's then taken for the payment's other half.
- An entry that looks like a posted draft or bridge, because it's dated on a month's last day, isn't
  given to next month's single entry if its reference agrees with it there. An earlier month's
  bridge is given to none. So a real payment on that day, of just the amount of a mistake under its
  invoice, hides that mistake until the next close.

## Running a month again
Once a month's drafts are posted, it should have nothing to adjust. Every pair then agrees in every
currency, but in these cases a second run still lists drafts, which offset each other:
- A draft has the amount of an unrelated entry within `--window` of month end, such as next month's
  payment or a line of a batch, or has the reference of an entry that was matched under another one.
  The two are then matched, or are in dispute.
- A draft is in a batch's own books and on its day, month end, and spoils its total.
- Next month has another charge under the reference of a mistake, as with a monthly fee that was
  disputed and booked late, or rebooked, or moved.
- A real entry at month end is followed by its opposite the next day, as a payment is by the next
  fee, so that they can't be told from a bridge and its reversal.
- A one-sided entry was taken back, and another company has an entry and its opposite under that
  reference and in that amount. Both are then moved.

## Batches
Say Paris pays thirty invoices in one transfer, and Berlin books a line for each. `--batches`
matches the transfer with those lines. It changes no pair's receivable, payable, difference or
exchange.

A batch is two or more entries that one company still has unmatched with one sister, on one side, in
one currency and on one day: all the positive ones, all the negative ones, or both together. Its
total can't be zero. It's matched whole, with one other entry in its currency:

| The entry | Its amount | Its date | The result |
|-|-|-|-|
| The sister's, under one of the batch's references | The total | Any | They agree |
| The sister's, under any reference or none | The total | Within `--window` | They agree |
| In the batch's own books, under one of its references, as a posted bridge is | The opposite | Any | They cancel |
| Under the wrong sister, if each is the other's only candidate | The total | Within `--window` | The entry is moved |

If month end falls between the two, that's one timing disagreement, with one bridge for the total.
Unless they cancel, the reason ends "(matched as a batch)", and the saved matches say `batch`.

Totals must be exact. So these aren't matched as a batch, and come out as they do without the
option: a short-paid transfer, a total that a stray entry spoils, lines spread over several days,
and two transfers against one batch. A batch that names the wrong sister is never moved. And totals
can be equal by chance, so entries that have nothing to do with each other may be matched, which
hides their mistakes. The saved matches show every batch.

## Small differences
Companies convert at different days' rates, so many pairs differ by a few euros. With
`--tolerance 5`, a pair whose Difference is at most 5.00 either way, and is all exchange and
rounding, is passed over. It has no row, it's left out of the Total line, and nothing is drafted for
it. It still counts among all pairs, and one line sums up those that would have had a row:

    Pairs that disagree: 1 of 4
    Within the tolerance of 5.00 EUR: 2, with a net difference of -1.25 EUR

What A owes B is judged apart from what B owes A. Other pairs keep all their drafts, however small,
and the warnings and the saved matches don't change. AMOUNT is written like a ledger's amounts, and
is 0 or more.

A pair that has any timing, wrong sister, disputed or one-sided disagreement is kept, however they
add up. So a dispute of 2.00 EUR stays, and so do two large mistakes that offset each other.

## Warnings
The report warns, above the grid, of a company that's named but has no entries up to month end, of
book amounts over 10% from the closing rate, of entries dated after next month, and of a closing rate
dated over 7 days before month end. A warning changes no figure, draft or exit code, so an entry
whose year is mistyped as 2062 still counts as evidence of timing.

## What's proved and what's tested
These are proved of every reconciliation that finishes, for any entries, rule, window and transit
days, with or without `--batches` and `--tolerance`. Most of the claims are in src/close.stet.

Here a pair "agrees" in a currency if its two month-end balances in that currency are equal. Its
entries may still hold mistakes that offset each other, and finding those is only tested.

The grid:
- A pair has a row if its receivable and payable round to different figures, or if it disagrees in
  any original currency, unless it's passed over. No pair has two, and the Total line adds up the
  rows.
- A row's receivable and payable count each of the pair's entries up to month end once, and its
  causes add up to their difference. That includes Rounding, which for a pair is at most 3 cents
  (or yen, and so on) of the group's currency.
- Exchange is only what's left of the difference once the pair's whole disagreement in the original
  currencies is taken out, at the closing rates. The four other causes hold that disagreement, to
  within their rounding, and the listed disagreements add up to it exactly in each currency.

The drafts:
- Every draft's debits equal its credits, in its company's currency.
- Once they're all posted, every pair agrees in every original currency. It isn't proved that a
  later run then has nothing to adjust, and [sometimes it drafts more](#running-a-month-again).
- Each listed disagreement has one draft that closes it exactly, and there's no correction without
  one. A wrong sister is listed under two pairs, and one move closes both.
- No draft for timing, a dispute or a one-sided entry is in the books that prevail. Such a draft's
  book amount is its original amount at the closing rate, to the nearest cent or yen.
- Each bridge is reversed once, in full, on the day after month end. Every other draft is dated at
  month end.
- A move takes one entry, at the amounts at which it was booked, to the sister that has the rest of
  its match. Those entries are on the other side, name that entry's company, and add up to its
  amount in its currency.
- A revaluation changes no original amount. It takes a company's own corrected balance to the closing
  rate, to the nearest cent or yen, so it can't take up a disagreement. In a pair that still has a
  difference after the corrections, and isn't passed over, each balance that's off that rate is
  revalued once.
- No exchange gain or loss is posted on a debt in the company's own currency.

The tolerance:
- A pair loses its row exactly if a tolerance is given, its Difference is within it, and it has no
  timing, wrong sister, disputed or one-sided disagreement to list. It then agrees in every original
  currency.
- A pair that's passed over has no row, and no draft changes its receivable or payable.
- No difference is lost: the Total line's Difference, plus the Differences of the pairs that are
  passed over, is the Total line's Difference without the tolerance. Adding up those pairs for the
  line "Within the tolerance" is only tested.

Of saving, it's proved that no file is saved before the check of what it holds has passed. That the
check refuses a ledger, or anything else without the output's header, is only tested.

Of reading, it's proved that an entry is left out of the balances exactly when it's dated after
month end, and that its book amount is in its company's currency.

The proofs start at the entries and closing rates that were read, and stop at the figures that are
handed over to be printed or saved. So these are only tested:
- Reading: that every row becomes one entry with the right amounts, which rate is the closing rate,
  and that bad input is refused with its file and line and nothing is drafted.
- Matching: which entries belong together, and so whether a gap is called timing, a wrong sister,
  disputed or one-sided, and which drafts it gets. Tests on generated ledgers plant known mistakes
  and look for their causes. They check that no move rests on an entry whose reversal is left
  unmatched, and that the causes stay the same when:
  - both sides book more next month
  - an entry under a third company was taken back, or a third company booked and reversed one
  - an invoice was reversed and rebooked
  - last month's bridges have been posted, and each invoice is unpaid or paid in full, by itself and
    within the month
  - a payment that only one company quoted is quoted by neither. The invoice may be corrected,
    rebooked, bridged, moved, late or wrong, and the payment whole, part, in transit or in a batch.
- That a posted month has nothing to adjust. Tests post the drafts for planted mistakes, for such
  payments, and for entries that are matched across month end.
- Batches: that each is matched whole, and with which entry. Tests compare that with a plain model,
  and plant transfers that are late or under the wrong sister.
- The tolerance: that a pair that's passed over has nothing in the columns of those four causes, and
  that other pairs' rows, disagreements and drafts, and the saved matches, are the same as without
  it. Tests compare that with a plain model and with a run that has no tolerance.
- That each disagreement is counted in its own cause's column, and the references on drafts.
- The options, the exit code, the warnings, and the text of the report and the saved files. Tests on
  generated ledgers compare the printed grid with sums by hand and the printed drafts with the
  journal, and post the journal to see that every pair then agrees.

It isn't proved that a run finishes. Overflow and a few assumptions, such as that no entry is
matched twice, that entries which cancel are in the same books and add up to nothing, and that a
batch's total is exactly its entry's in one currency, are checked as it runs, and would stop it with
an error.

A million entries took 3 seconds and 0.5 GB, or 15 seconds and 2.6 GB when none of them matched.
With `--batches`, 1.5 million with batches of 2,000 lines took 5 seconds, and a million that didn't
match took 18. Bridges, rebookings, moves that were taken back and payments that only one company
quotes can each make the matching run again, so a run can take several times as long. A million
entries with such payments took 5 seconds, and 14 with bridges posted in pairs that still disagreed.
Many old bridges or accruals of one amount can take minutes: 10,000 took 77 seconds.
