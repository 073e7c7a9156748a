# sistermatch

The companies of a group sell to each other, and at month end their books have to agree on what each
owes. sistermatch reads their ledgers and finds where they don't. It divides each difference by its
cause, and drafts the entries that put it right. It never changes a ledger: you read the drafts and
post them.

Once you've run a close, read [the limits](#limits), and
[what's proved and what's only tested](#whats-proved-and-whats-only-tested).

## Running a close
This builds the program, and closes December 2026 for the four companies in example/.

    stet build
    cd example
    ../tmp/main --month 2026-12 --currency EUR --prevails seller \
      --companies companies.csv --rates rates.csv \
      berlin.csv boston.csv london.csv osaka.csv

It prints this grid, then the entries behind each disagreement, and then the drafts
([the whole report](example/report.txt)).

    Receivable minus payable, in EUR at closing rates
    Seller  Buyer   Receivable    Payable  Difference  Exchange     Timing  Wrong sister  Disputed  One-sided  Rounding
    Berlin  Boston   56,540.00  46,000.00   10,540.00   -500.00  11,040.00             -         -          -         -
    Berlin  London    8,400.00   4,800.00    3,600.00         -          -             -  3,600.00          -         -
    Berlin  Osaka     3,000.00          -    3,000.00         -          -      3,000.00         -          -         -
    Boston  London      588.80          -      588.80         -          -             -         -     588.80         -
    London  Osaka            -   3,000.00   -3,000.00         -          -     -3,000.00         -          -         -
    Total            68,528.80  53,800.00   14,728.80   -500.00  11,040.00             -  3,600.00     588.80         -

Each row is a **pair**, which is one seller and one buyer. The seller keeps the receivable and the
buyer keeps the payable, and each calls the other its **sister**. What Berlin owes Boston is a
different pair from what Boston owes Berlin, and the two are never netted.

The second row says that Berlin expects 8,400.00 EUR from London, whose books show only 4,800.00.
The difference is disputed, because both booked the same invoice in different amounts. The seller's
books prevail in this run, so the draft tells London to book 3,600.00 more.

To close a month of your own:

1. Export [the files](#the-files), with the entries that are booked so far in the next month.
2. Run the command, and add `--journal journal.csv` to save the drafts.
3. Read any [warnings](#warnings), and then the disagreements and their drafts.
4. Post the drafts with their references, so that later runs can match them.
5. Export the ledgers and run the month again. It should now have nothing to adjust.

The program exits with 0 if there's nothing to adjust, and with 1 if there are drafts. It exits with
2 if the input is refused, or if a file can't be read or saved.

### The causes
An entry has an **original amount**, in the currency of the sale, and a **book amount**, in its own
company's currency. Entries are matched by their original amounts, so a real disagreement can't pass
for an effect of exchange rates. The report lists each gap in an original currency as a
**disagreement**, under one of the last four causes here.

| Cause | What it means | What's drafted |
|-|-|-|
| Exchange | A book amount isn't its own original amount at the closing rate. | The company that holds the balance revalues it to that rate. |
| Timing | Entries dated after month end close the gap. | The company that doesn't prevail books a bridge. |
| Wrong sister | The other half is in the books of a company that the entry doesn't name. | The company that named the wrong sister moves the entry to the right one. |
| Disputed | The reference is the same, but the amount or the currency isn't. | The company that doesn't prevail takes the difference, against suspense. |
| One-sided | Only one company has the entry. | The company that doesn't prevail books it or takes it back, against suspense. |

A **bridge** is a temporary entry that closes a gap on the last day of the month. It's reversed the
next day, because the late entry will arrive by itself. **Suspense** is a holding account. It takes
the other side of a correction, until somebody finds out where the amount belongs.

Rounding is what's left when each figure is rounded by itself to the group's currency.

### The files
All the files are CSV in UTF-8, with a header. Other columns than these are ignored. Dates look like
2026-12-31, and amounts like -1234.50.

- **The list of companies** has the columns `company,currency`, with the most senior company first.
- **The rates** have `date,currency,rate`. A rate is what one unit costs in the group's currency,
  and the last one dated in the month is the closing rate.
- **The ledgers** have `company,sister,side,date,reference,currency,amount,book_amount`, and may be
  in any number of files. `side` is `receivable` or `payable`. `amount` is the original amount, in
  `currency`, and `book_amount` may be blank if that's the company's own currency. Invoices are
  positive on both sides, and payments and credit notes are negative.

Give all the entries that make up the balances, and also those booked so far in the next month,
which are the evidence of timing.

### The options
The first five are required.

| Option | What it does |
|-|-|
| `--month YYYY-MM` | Names the month to close. |
| `--currency CODE` | Names the group's currency, in which the grid is printed. |
| `--companies FILE` | Names the list of companies. |
| `--rates FILE` | Names the rates. |
| `--prevails seller\|buyer\|senior` | Says whose books are taken as right. The senior company is the one that's listed first. |
| `--journal FILE` | Saves the drafts as CSV ([example](example/journal.csv)). |
| `--matches FILE` | Saves every entry as CSV, with what it was matched to and on what evidence. |
| `--window DAYS` | Says how far apart equal amounts may be dated if their references differ. The default is 10. |
| `--transit DAYS` | Takes unmatched entries from this many last days of the month as timing. The default is 0. |
| `--batches` | Also matches one entry with [a day's lines](#batches) that add up to it. |
| `--tolerance AMOUNT` | Passes over pairs that [differ by very little](#small-differences). |

`--journal` and `--matches` only replace an ordinary file if it's empty, or its first line is the
header that the option saves. Any other, such as a ledger, is refused, and then neither is saved.

### Warnings
Above the grid, the report warns of these signs that the input is incomplete or mistyped:

- A company is named by others, but has no entries up to month end.
- Book amounts are over 10% from the closing rate.
- Entries are dated after next month.
- A closing rate is dated over 7 days before month end.

A warning changes no figure, draft or exit code.

### Small differences
Companies convert at different days' rates, so many pairs differ by a few euros. With
`--tolerance 5`, a pair whose Difference is at most 5.00 either way, and is all exchange and
rounding, is **passed over**. It has no row, it's left out of the Total line, and nothing is drafted
for it. It still counts among all pairs, and one line sums up those that would have had a row:

    Pairs that disagree: 1 of 4
    Within the tolerance of 5.00 EUR: 2, with a net difference of -1.25 EUR

The tolerance is in the group's currency, is written like a ledger's amounts, and is 0 or more. A
pair that has any disagreement is kept with all its drafts, however small they are or however they
add up. So a dispute of 2.00 EUR stays, and so do two large mistakes that offset each other.

## How entries are matched
Entries are matched first by their references, which are compared without case, spaces or ASCII
punctuation. What's left over is matched by amount and date. An entry that has no partner in its own
pair is looked for under other sisters. [NOTES.md](NOTES.md) gives the exact order.

### Reversals and payments
The ledgers don't say whether a negative entry is a reversal or a payment. If it has no partner, and
the entry that it would take back has none either, the two cancel. Otherwise it's taken for a
payment, apart from posted bridges and these two cases, in which it's dated up to month end and
would be left without a partner:

- **A rebooking** is a positive entry, then its exact opposite, then a new positive entry in any
  currency. All three are in one company's books up to month end, with the same sister, side and
  nonblank reference, and may be on the same day. If the sister has no entry under that reference in
  the new one's amount and currency, the first two cancel. So 90, -90 and 95 against the sister's
  100 are one dispute of 5.
- **A move** to another sister rests on two entries. If either is taken back in its own books, under
  its reference, it cancels with its reversal, and the move isn't made. That's also so if the entry
  under the wrong sister is dated next month.

### Payments that only one company quotes
Say Paris books a payment under its invoice's reference, INV-1, and Berlin books it as PAY-7. If the
two are dated within `--window`, they're matched before anything else, singly or, with `--batches`,
as a batch. So the grid is as if neither had quoted the invoice, and the payment isn't taken for a
correction of it.

Where a third entry could as well be the payment's partner, **a correction is the last choice**. A
correction is a negative entry that brings the two companies' charges under its reference, up to
month end, nearer to each other, or that's half of a bridge. Other entries go in the usual order:
the same reference first, then the month's own, and then the oldest.

### Batches
Say Paris pays thirty invoices in one transfer, and Berlin books a line for each. `--batches`
matches the transfer with those lines. It changes no pair's receivable, payable, difference or
exchange.

A **batch** is two or more entries that one company still has unmatched with one sister, on one
side, in one currency and on one day: all the positive ones, all the negative ones, or both
together. Its total can't be zero. It's matched whole, with one other entry in its currency:

| The entry | Its amount | Its date | The result |
|-|-|-|-|
| The sister's, under one of the batch's references | The total | Any | They agree |
| The sister's, under any reference or none | The total | Within `--window` | They agree |
| In the batch's own books, under one of its references, as a posted bridge is | The opposite | Any | They cancel |
| Under the wrong sister, if each is the other's only candidate | The total | Within `--window` | The entry is moved |

If month end falls between the two, that's one timing disagreement, with one bridge for the total.
Unless they cancel, the reason ends "(matched as a batch)", and the saved matches say `batch`.

## Limits
### Input that's taken as it stands
- An amount of 1.000 is read as one, though a German export means a thousand.
- A copy of a ledger under another name is counted twice, with no warning.
- A file that's cut short in its last number is read as it is, so a rate of 0.00613 can become
  0.006.
- An entry with an amount of 0 counts as exchange, however large its book amount, with no warning.
- An entry whose year is mistyped as 2062 gets a warning, but still counts as evidence of timing.
- A no-break or full-width space makes a reference differ, though a plain space is ignored.

### Wrong causes
The ledgers don't say which entries belong together, so matching can be wrong. Each pair's
difference is then still right, but its causes and drafts may not be. `--matches` shows every match.

- Entries can match by chance, which hides their mistakes. The references 1-11 and 11-1 count as the
  same, at any distance, and with `--batches`, unrelated invoices of 60 and 40 agree with any 100
  that's near.
- N/A counts as a reference, so unrelated entries that have it are in dispute.
- A real payment that the sister hasn't booked is taken for a reversal if a new charge follows under
  its reference, or if it pays an entry of a move. So an invoice that's booked and paid under the
  wrong sister can come out as one-sided, and not be moved.
- A real reversal is taken for a payment if it happens to find a partner, or if the new entry comes
  before it, next month, under another reference or not at all.
- A wrong sister is missed if the invoice's payment is in transit under the invoice's reference. The
  draft then takes the invoice back against suspense, and doesn't move it.
- Equal amounts are matched oldest first, so a missed monthly fee under one reference can pass for
  timing. The buyer's January entry is matched with the seller's December one.
- A fee of several lines that's booked late can be one-sided, and not timing, once the next one is
  charged.
- `--transit` counts back from month end, so `--transit 45` bridges some of the month before too.
- A batch's total must be exact. So these come out as they do without `--batches`: a short-paid
  transfer, a total that a stray entry spoils, lines spread over several days, and two transfers
  against one batch. A batch that names the wrong sister is never moved.

Nor do the ledgers say which entries are corrections. That matters where only one company quotes an
invoice on a payment:

- A correction that has no rival is taken for the partner of any leftover payment of its amount
  within `--window`. The mistake that it put right then comes back, in place of that one-sided
  payment.
- A real correction isn't seen if the sister has as much in charges, as when the next fee is in
  transit. It's then taken for the payment's other half.
- A negative entry on month end that makes its reference agree is taken for a posted draft or
  bridge, even if the sister alone has that amount early next month. An earlier month's bridge is
  given to no single payment either. So a real payment on that day, of just the amount of a mistake
  under its invoice, hides that mistake until the next close.

### Running a month again
Once a month's drafts are posted, every pair agrees in every currency. But in these cases a second
run still lists drafts, which offset each other:

- A draft has the amount of an unrelated entry within `--window` of month end, such as next month's
  payment or a line of a batch, or has the reference of an entry that was matched under another one.
  The two are then matched, or are in dispute.
- A draft is in a batch's own books and on its day, month end, and spoils its total.
- Next month has another charge under the reference of a mistake, as with a monthly fee that was
  disputed and booked late, or rebooked, or moved.
- A real entry at month end is followed by its opposite the next day, as a payment is by the next
  fee, so that they can't be told from a bridge and its reversal.
- A one-sided entry was taken back, and another company has an entry and its opposite under that
  reference and in that amount. Both are then moved.

### Drafts and saved files
- A pair that has no difference once it's corrected isn't revalued, even if both companies hold the
  balance at an old rate.
- A run that exits with 2 may already have saved the journal. That happens if `--matches` can't be
  saved or names the same new file, or if the report can't be printed.
- A spreadsheet may change references such as 000123 or 1-11 when it opens the journal, and garble
  names that aren't ASCII. A draft that's posted under a changed reference no longer has its
  entry's.

### Time and memory
A million entries took 3 seconds and 0.5 GB, or 15 seconds and 2.6 GB when none of them matched.
With `--batches`, 1.5 million with batches of 2,000 lines took 5 seconds, and a million that didn't
match took 18.

Bridges, rebookings, moves that were taken back and payments that only one company quotes can each
make the matching run again, so a run can take several times as long. A million entries with such
payments took 5 seconds, and 14 with bridges posted in pairs that still disagreed.

Many entries of one amount that were reversed on the day after an earlier month end, as old bridges
and accruals are, can take minutes. Alone, 10,000 of them took 77 seconds, and 200 among 500,000
other entries took 81.

## What's proved and what's only tested
In short, it's proved that the figures add up and that the drafts close every gap. Which entries
belong together, and so which cause a gap is given, is only tested. A proof covers every input,
while a test covers the inputs that were tried.

### Proved
These are proved of every reconciliation that finishes, for any entries, rule, window and transit
days, with or without `--batches` and `--tolerance`. Most of the claims are in src/close.stet.

Here a pair "agrees" in a currency if its two month-end balances in that currency are equal. Its
entries may still hold mistakes that offset each other, and finding those is only tested.

Of the grid, it's proved that:
- A pair has a row if its receivable and payable round to different figures, or if it disagrees in
  any original currency, unless it's passed over. No pair has two, and the Total line adds up the
  rows.
- A row's receivable and payable count each of the pair's entries up to month end once, and its
  causes add up to their difference. That includes Rounding, which for a pair is at most 3 cents
  (or yen, and so on) of the group's currency.
- Exchange is only what's left of the difference once the pair's whole disagreement in the original
  currencies is taken out, at the closing rates. The four other causes hold that disagreement, to
  within their rounding, and the listed disagreements add up to it exactly in each currency.

Of the drafts, it's proved that:
- Every draft's debits equal its credits, in its company's currency.
- Once they're all posted, every pair agrees in every original currency. It isn't proved that a
  later run then has nothing to adjust, and [sometimes it drafts more](#running-a-month-again).
- Each listed disagreement has one draft that closes it exactly, and there's no correction without
  one. A wrong sister is listed under two pairs, and one move closes both.
- No draft for timing, a dispute or a one-sided entry is in the books that prevail. Such a draft's
  book amount is its original amount at the closing rate, to the nearest cent or yen.
- Each bridge is reversed once, in full, on the day after month end. Every other draft is dated at
  month end.
- A move takes one entry, at the amounts at which it was booked, to the sister that has the rest of
  its match. Those entries are on the other side, name that entry's company, and add up to its
  amount in its currency.
- A revaluation changes no original amount. It takes a company's own corrected balance to the
  closing rate, to the nearest cent or yen, so it can't take up a disagreement. In a pair that still
  has a difference after the corrections, and isn't passed over, each balance that's off that rate
  is revalued once.
- No exchange gain or loss is posted on a debt in the company's own currency.

Of the tolerance, it's proved that:
- A pair loses its row exactly if a tolerance is given, its Difference is within it, and it has no
  timing, wrong sister, disputed or one-sided disagreement to list. It then agrees in every original
  currency.
- A pair that's passed over has no row, and no draft changes its receivable or payable.
- No difference is lost: the Total line's Difference, plus the Differences of the pairs that are
  passed over, is the Total line's Difference without the tolerance. Adding up those pairs for the
  line "Within the tolerance" is only tested.

Of saving, it's proved that no file is saved before the check of what it holds has passed. That the
check refuses a ledger, or anything else without the output's header, is only tested.

Of reading, it's proved that an entry is left out of the balances exactly when it's dated after
month end, and that its book amount is in its company's currency.

### Only tested
The proofs start at the entries and closing rates that were read, and stop at the figures that are
handed over to be printed or saved. So these are only tested:
- Reading: that every row becomes one entry with the right amounts, which rate is the closing rate,
  and that bad input is refused with its file and line and nothing is drafted.
- Matching: which entries belong together, and so whether a gap is called timing, a wrong sister,
  disputed or one-sided, and which drafts it gets. Tests on generated ledgers plant known mistakes
  and look for their causes. They check that no move rests on an entry whose reversal is left
  unmatched, and that the causes stay the same when:
  - both sides book more next month
  - an entry under a third company was taken back, or a third company booked and reversed one
  - an invoice was reversed and rebooked
  - last month's bridges have been posted, and each invoice is unpaid or paid in full, by itself and
    within the month
  - a payment that only one company quoted is quoted by neither. The invoice may be corrected,
    rebooked, bridged, moved, late or wrong, and the payment whole, part, in transit or in a batch.
- That a posted month has nothing to adjust. Tests post the drafts for planted mistakes, for such
  payments, and for entries that are matched across month end.
- Batches: that each is matched whole, and with which entry. Tests compare that with a plain model,
  and plant transfers that are late or under the wrong sister.
- The tolerance: that a pair that's passed over has nothing in the columns of those four causes, and
  that other pairs' rows, disagreements and drafts, and the saved matches, are the same as without
  it. Tests compare that with a plain model and with a run that has no tolerance.
- That each disagreement is counted in its own cause's column, and the references on drafts.
- The options, the exit code, the warnings, and the text of the report and the saved files. Tests on
  generated ledgers compare the printed grid with sums by hand and the printed drafts with the
  journal, and post the journal to see that every pair then agrees.

### Checked as it runs
It isn't proved that a run finishes. Overflow and a few assumptions, such as that no entry is
matched twice, that entries which cancel are in the same books and add up to nothing, and that a
batch's total is exactly its entry's in one currency, are checked as it runs, and would stop it with
an error.

## Finding your way in the code
`stet test --scripts` runs the tests, and `stet prove` proves the claims.

| Where | What it does |
|-|-|
| src/main.stet | It reads the command line and the files, and prints the report. |
| src/sheet.stet, group.stet, ledger.stet, money.stet | They read and check the companies, rates and entries. |
| src/close.stet | It runs one close, and states most of the claims. Start here. |
| src/matching.stet, matching/ | The first gives the order of matching, and the folder has its steps. |
| src/findings.stet, grid.stet, drafts.stet | They turn the matches into disagreements, rows and drafts. |
| src/report.stet, warnings.stet, journal.stet, trail.stet | They lay out what's printed and saved. |
| src/outputs.stet | It checks and saves the two output files. |
| src/tests/ | It has a file of tests for each subject. A single module's tests are beside it. |
| test/ | Its scripts run the built program on the example and on large ledgers. |
