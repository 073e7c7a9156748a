# Notes

## Rules that must always hold
1. Every proposed entry balances exactly in its company's currency.
2. The causes listed for a pair add up to that pair's full difference.
3. A disagreement in the original currency is never explained away as an exchange rate effect.
4. No ledger entry is left out or counted twice.
5. The company whose books prevail is never asked to give way on an amount or a date.
6. Once the drafts are posted, every pair agrees in every original currency.
7. Input that can't be read exactly is refused with its file and line, and nothing is drafted.
8. Entries that cancel each other are in the same books, with the same sister, and add up to nothing
   in their original currency.
9. No move rests on an entry or a batch whose reversal, dated up to month end, is left unmatched.
   That goes for both of its halves, and for a move that's only due next month.
10. A warning changes no figure, draft or exit code.
11. A batch is matched whole, and only with an entry that accounts for its total exactly, in the
    same original currency.
12. `--batches` changes no pair's receivable, payable, difference or exchange.
13. A move takes one entry, as booked, to a sister whose other half names that entry's company.
14. Only `--tolerance` passes over a pair, and only one that has no cause but exchange and rounding.
    It changes no other pair's row, disagreement or draft, and no warning or saved match.
15. The Total line's Difference and the net difference that's passed over add up to the Total line's
    Difference without `--tolerance`.
16. No run replaces a ledger.

## Other rules
These are the rules that neither SPEC.md nor README.md gives.

### The order of evidence
Each step takes only what the steps above it have left. Batches are only tried with `--batches`.
Among equal amounts the oldest are matched first, and the month's own before next month's.

- **Reversals and posted bridges** that the other steps would get wrong (see below).
- **A payment that only one company quotes.** An entry quotes an invoice if its pair has a positive
  entry under its reference and in its currency, other than a bridge. That includes a line of a
  batch whose transfer quotes another line. If the sister has the same amount under that reference,
  both quote it, but outside `--window` that gives way to an unquoted entry of the month that's
  inside it.
- **What both companies have booked next month** under one reference, in the same amount or total.
  It's no evidence of timing, unless the month's own entries are still waiting for just that amount.
- **A reference's totals.**
- **A reference and an amount,** and then a batch with an entry that quotes it.
- **A reference alone,** which is a dispute. An invoice and a payment are never in dispute with each
  other.
- **A reference and an amount under another sister.**
- **An amount within the pair,** first among the month's own entries and then with next month's too.
  Each time, the order is an amount and a date, a batch and a date, a reversal in the same books, a
  batch's reversal, and a batch and a date again.
- **An amount and a date under another sister,** and then a batch there.
- **An amount alone,** at any distance up to month end, if neither entry has a reference.

### Timing and wrong sisters
- Timing needs evidence: an entry dated after month end, however long after, that closes the gap.
  Only `--transit` does without it.
- A wrong sister is only named if its two halves are each other's only candidate, in the same amount
  and currency. Otherwise they stay one-sided. With `--batches`, a match with a batch counts both
  single entries and batches as candidates, even a batch that names the wrong sister.
- An entry that's booked after month end under the wrong sister is timing for now. The report says
  whom it named, and the next close moves it.

### Reversals and posted bridges
- An entry on the last day of an earlier month that's taken back the next day, under its reference,
  is taken for a bridge. The two cancel each other if matching them like any others would leave one
  of them over, or two other entries of their amounts in the same books.
- In a rebooking, "the sister has no entry" looks at the same pair, at any date. Each opposite takes
  back the oldest entry of its amount that no earlier one has, and an entry that has been canceled
  that way, or as a bridge, is nobody's new entry. Once one rebooking is canceled, so are the others
  of its amount in the same books whose opposite has no partner elsewhere.
- Where rule 9 stops a move, that half and its reversal cancel each other, whichever of them is a
  batch. An entry and its reversal, both dated up to month end, also cancel if each would be half of
  a wrong sister whose other half is next month's. So a posted move isn't made again.
- In a pair that has a disagreement, an entry at this month's end that's taken back the next day is
  tried as a posted bridge. It joins a timing match that has its reference and just the gap that it
  closes, unless that would leave a partner of its own over. The saved matches then say `bridge`.

### Batches
- Within a pair, matches that lie wholly in the month are made first, then those across month end,
  and then next month's. Among those, batches of one sign go before mixed ones, and then the oldest
  batch takes the oldest entry. On one day, the seller's batch goes first, and a positive one before
  a negative one. A batch that only adds up once another has taken its stray entry is tried again.
- If two matches under another sister would share an entry, a batch of one sign goes first, and then
  the older.
- In the saved matches, a batch has its single entry's number, and a canceled one is a `reversal`.
- A batch's reference is the first that's read and isn't blank or only punctuation. A move's new
  line takes that reference, and a bridge takes that of the earlier half in its pair.

### Figures and drafts
- A move or a revaluation is drafted even in the books that prevail.
- Disagreements are valued at the closing rate. What their entries were booked at beyond that is
  exchange.
- An entry with an amount of 0 and a book amount is a revaluation, and needs no partner.
- Ties round away from zero, and the grid's total adds up the rounded rows.
- Book amounts can't be finer than a cent or a yen, so a pair may show a cent or two of difference
  with nothing to adjust.
- `--tolerance 0` isn't the same as no tolerance. It passes over a row whose Difference is nil, if
  its exchange and rounding offset each other.
- In the journal, `original_amount` is positive for a debit. Text that a spreadsheet would run as a
  formula gets a `'` before it.

### Input and output files
- Company names and currency codes are compared without ASCII case.
- Every currency that's used needs a rate dated in the month, even if only next month's entries use
  it. Two different rates for one currency and day are refused.
- An amount may have no more decimal places than ISO 4217 gives its currency (two if it's unlisted),
  apart from trailing zeros, and no exponent or thousands separator.
- Two columns with the same name are refused, even if they'd be ignored.
- A quoted cell may run over several lines. It's refused if it also has a row's worth of commas and
  a date between them, since that's what two stray quotes make of the rows that they enclose.
- A book amount is refused if its sign is opposite to the amount's, or if it differs from an amount
  in the same currency.
- So that sums stay exact, an amount has to be under about 9.2 × 10^14, a rate under about
  9.2 × 10^6 with at most 12 places, and all entries together worth at most 10^20.
- A file may be named only once, as an input or an output.
- An output's old header may have a byte-order mark, and end in CR LF. /dev/stdout and /dev/stderr
  count as devices, even if they're sent to a file. Mistakes in the input are reported before an
  output that can't be replaced.

### Warnings
They're printed in the order in which README.md lists them.

- A company only counts as named if that's by an entry up to month end.
- Book amounts that are far from the closing rate get one warning for each company and currency.
- Entries after next month get one for each company, in the order of the list of companies. It gives
  their number, and the first that was read.
- An early closing rate gets one for each currency that a listed company or an entry uses, apart
  from the group's, in order of code.
