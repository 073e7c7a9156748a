# Notes

## Rules that must always hold
1. Every proposed entry balances exactly in its company's currency.
2. The causes listed for a pair add up to that pair's full difference.
3. A disagreement in the original currency is never explained away as an exchange rate effect.
4. No ledger entry is left out or counted twice.
5. The company whose books prevail is never asked to give way on an amount or a date.
6. Once the drafts are posted, every pair agrees in every original currency.
7. Input that can't be read exactly is refused with its file and line, and nothing is drafted.
8. Entries that cancel each other are in the same books, with the same sister, and add up to nothing
   in their original currency.
9. No move rests on an entry whose reversal, dated up to month end, is left unmatched. That
   covers batches too.
10. A warning changes no figure, draft or exit code.
11. A batch is matched whole, and only with an entry that accounts for its total exactly, in the
    same original currency.
12. `--batches` changes no pair's receivable, payable, difference or exchange.
13. A move takes one entry, as booked, to a sister whose other half names that entry's company.
14. `--tolerance` changes no row, disagreement or draft of a pair that isn't passed over, and no
    warning or saved match. Without it, no pair is passed over.
15. The Total line's Difference and the net difference that's passed over add up to the Total line's
    Difference without `--tolerance`.
16. No run replaces a ledger.
17. A pair that's passed over has no cause but exchange and rounding.

## Other rules
Matching:
- Timing needs evidence: an entry dated after month end, however long after, that closes the gap.
  Only `--transit` does without it.
- Evidence is tried in this order: a reference's totals, a reference and an amount, a reference alone
  (a dispute), a reference and an amount under another sister, an amount and a date, a reversal in
  the same books, and an amount and a date under another sister.
- A payment that only one company quotes (README.md) goes before all that. An entry quotes an
  invoice if its pair has a positive entry under its reference and in its currency, other than a
  bridge. That includes a line of a batch whose transfer quotes another line.
- If the sister has the same amount under that reference, both quote it. Outside `--window`, that
  gives way to an unquoted entry of the month that's inside it.
- What both companies have booked next month under one reference, in the same amount or total, is
  matched before the rest. It's no evidence of timing, unless the month's own entries are still
  waiting for just that amount.
- Last of all, equal amounts up to month end match at any distance if neither has a reference.
- Among equal amounts the oldest are matched first, and the month's own before next month's.
- A wrong sister is only named if each entry is the other's only candidate, in the same amount and
  currency. Otherwise both stay one-sided.
- An entry that's booked after month end under the wrong sister is timing for now. The report says
  whom it named, and the next close moves it.
- A wrong sister has two halves: the entry that names it, and what shows the right one. If either
  would leave its own reversal, dated up to month end, unmatched, those two cancel each other. That
  holds even if the entry under the wrong sister is next month's, so that no move is due yet.
- An entry and its reversal, both dated up to month end, also cancel if each would be half of a
  wrong sister whose other half is next month's. So a posted move isn't made again.
- In a rebooking (README.md), "the sister has no entry" looks at the same pair, at any date. Each
  opposite takes back the oldest entry of its amount that no earlier one has, and an entry that has
  been canceled that way, or as a bridge, is nobody's new entry.
- Once a rebooking is canceled, so are the others of its amount in the same books whose opposite has
  no partner elsewhere.
- An entry on the last day of an earlier month that's taken back the next day, under its reference,
  is taken for a bridge. The two cancel each other if matching them like any others would leave one
  of them over, or two other entries of their amounts in the same books.
- In a pair that has a disagreement, an entry at this month's end that's taken back the next day is
  tried as a posted bridge. It joins a timing match that has its reference and just the gap that it
  closes, unless that would leave a partner of its own over. The saved matches then say `bridge`.
- References are compared without case, spaces or ASCII punctuation, and company names and currency
  codes without ASCII case.
- An invoice and a payment that share a reference are never in dispute with each other.
- What A owes B and what B owes A are separate pairs, and are never netted.
- `--transit` counts back from month end, so more days than the month has reach into earlier months.
- An entry with an amount of 0 and a book amount is a revaluation, and needs no partner.

Batches, with `--batches`:
- A batch is tried with an entry that quotes it just before disputes, and with one that's dated near
  it just before and just after each search for reversals. It's tried with its own reversal at the
  end of each such search, and under another sister just after single entries are, by amount and
  date.
- Within a pair, matches that lie wholly in the month are made first, then those across month end,
  and then next month's. Among those, batches of one sign go before mixed ones, and then the oldest
  batch takes the oldest entry. On one day, the seller's batch goes first, and a positive one before
  a negative one. A batch that only adds up once another has taken its stray entry is tried again.
- Under another sister, the entry and the batch must be each other's only candidate, among both
  single entries and batches. A batch that names the wrong sister is a candidate too, but is never
  moved. If two such matches would share an entry, a batch of one sign goes first, and then the
  older.
- A batch and its reversal cancel even if one of them would be half of a wrong sister, so long as
  the other is dated up to month end and would be left unmatched (rule 9).
- In the saved matches, a batch has its single entry's number, and a canceled one is a `reversal`.
- A bridge takes the reference of the earlier half in its pair, and a move's new line takes the
  batch's. A batch's reference is the first that's read and isn't blank or only punctuation.

Figures and drafts:
- Whose books prevail is chosen on each run, with no default. It covers timing, disputes and
  one-sided entries. A move or a revaluation is drafted even in the books that prevail.
- Disagreements are valued and corrected at the closing rate. What their entries were booked at
  beyond that is exchange. A move to the right sister keeps the book amount.
- Ties round away from zero, and the grid's total adds up the rounded rows.
- A pair that has no difference once it's corrected isn't revalued, even if both sides hold an old
  rate.
- Book amounts can't be finer than a cent or a yen, so a pair may show a cent or two of difference
  with nothing to adjust.
- In the journal, `original_amount` is positive for a debit. Text that a spreadsheet would run as a
  formula gets a `'` before it.

Passing over, with `--tolerance`:
- `--tolerance 0` isn't the same as no tolerance. It passes over a row whose Difference is nil, if
  its exchange and rounding offset each other.

Input:
- Every currency that's used needs a rate dated in the month, even if only next month's entries use
  it. Two different rates for one currency and day are refused.
- An amount may have no more decimal places than ISO 4217 gives its currency (two if it's unlisted),
  apart from trailing zeros, and no exponent or thousands separator.
- Two columns with the same name are refused, even if they'd be ignored.
- A quoted cell may run over several lines. It's refused if it also has a row's worth of commas and a
  date between them, since that's what two stray quotes make of the rows that they enclose.
- A book amount is refused if its sign is opposite to the amount's, or if it differs from an amount
  in the same currency.
- So that sums stay exact, an amount has to be under about 9.2 × 10^14, a rate under about
  9.2 × 10^6 with at most 12 places, and all entries together worth at most 10^20.
- A file may be named only once, as an input or an output.
- An output's old header may have a byte-order mark, and end in CR LF. /dev/stdout and /dev/stderr
  count as devices, even if they're sent to a file. Mistakes in the input are reported first.

Warnings, in the order in which they're printed:
- A company that's named up to month end, and has no entries of its own by then.
- Book amounts more than 10% from the closing rate, once for each company and currency.
- Entries dated after the end of next month, once for each company, in the order of the list of
  companies. It gives their number, and the first that was read.
- A closing rate dated more than 7 days before month end, for each currency that a listed company or
  an entry uses, apart from the group's, in order of code.

There's no warning for a copy of a ledger under another name.
