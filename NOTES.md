# Notes

## Open questions about the spec
- **Does the rule about whose books prevail cover every cause?** We apply it to timing, disputed
  amounts and one-sided entries. An entry booked against the wrong sister is moved by the company
  that named the wrong sister, and a foreign balance is revalued by the company that holds it, even
  if that company prevails. Otherwise a bystander would book a debt that it never had, or a company
  would change an amount that both sides agree on.
- **Which rule does the group have?** The spec doesn't say, so the user has to choose on each run:
  the seller's books, the buyer's, or those of the more senior company.
- **What shows that a difference is timing?** We ask for evidence: an entry dated after month end
  that closes the gap. The user may also name a number of last days that count as in transit.
- **How late may that evidence be?** Under one reference, any later date counts, so a year that's
  mistyped as 2062 passes for timing. We could refuse, or warn of, entries past the next month.
- **Is a missed monthly fee timing?** If a fee keeps its reference and amount, the buyer's January
  entry is matched with the seller's December one, even if the seller has booked January's too. That's
  right for a buyer who's always late, but a missed month is bridged at every close. We could prefer
  the nearest date.
- **Can the ledgers say whether a negative entry is a payment or a reversal?** Today they don't, and
  it's mostly taken for a payment. So 90 that's reversed and rebooked as 95, against the sister's 100,
  shows as -85 disputed and 90 one-sided. And an invoice that a company got by mistake and reversed
  can still show that its sender named the wrong sister. A column for the kind of entry would settle
  both.
- **Should more doubtful input get a warning?** There's none for a closing rate from early in the
  month, for a copy of a ledger under another name, or for a company that has only next month's
  entries, as when its own month's file is left out. Each may be meant.

## Rules that must always hold
1. Every proposed entry balances exactly in its company's currency.
2. The causes listed for a pair add up to that pair's full difference.
3. A disagreement in the original currency is never explained away as an exchange rate effect.
4. No ledger entry is left out or counted twice.
5. The company whose books prevail is never asked to give way on an amount or a date.
6. Once the drafts are posted, every pair agrees in every original currency.
7. Input that can't be read exactly is refused with its file and line, and nothing is drafted.

## Other rules
Matching:
- Evidence is tried in this order: a reference's totals, a reference and an amount, a reference alone
  (a dispute), a reference and an amount under another sister, an amount and a date, a reversal in
  the same books, and an amount and a date under another sister.
- What both companies have booked next month under one reference, in the same amount or total, is
  matched before all that. It's no evidence of timing, unless the month's own entries are still
  waiting for just that amount.
- Last of all, equal amounts up to month end match at any distance if neither has a reference.
- Among equal amounts the oldest are matched first, and the month's own before next month's.
- A wrong sister is only named if each entry is the other's only candidate, in the same amount and
  currency. Otherwise both stay one-sided.
- An entry that's booked after month end under the wrong sister is timing for now. The report says
  whom it named, and the next close moves it.
- An entry isn't moved if that would leave its own reversal, dated up to month end, unmatched. The
  two cancel each other.
- An entry on the last day of an earlier month that's taken back the next day, under its reference,
  is taken for a bridge. The two cancel each other if matching them like any others would leave one
  of them over, or two other entries of their amounts in the same books.
- References are compared without case, spaces or ASCII punctuation, and company names and currency
  codes without ASCII case.
- An invoice and a payment that share a reference are never in dispute with each other.
- What A owes B and what B owes A are separate pairs, and are never netted.
- `--transit` counts back from month end, so more days than the month has reach into earlier months.
- An entry with an amount of 0 and a book amount is a revaluation, and needs no partner.

Figures and drafts:
- Disagreements are valued and corrected at the closing rate. What their entries were booked at
  beyond that is exchange. A move to the right sister keeps the book amount.
- Ties round away from zero, and the grid's total adds up the rounded rows.
- A pair that has no difference once it's corrected isn't revalued, even if both sides hold an old
  rate.
- Book amounts can't be finer than a cent or a yen, so a pair may show a cent or two of difference
  with nothing to adjust.
- In the journal, `original_amount` is positive for a debit. Text that a spreadsheet would run as a
  formula gets a `'` before it.

Input:
- Every currency that's used needs a rate dated in the month, even if only next month's entries use
  it. Two different rates for one currency and day are refused.
- An amount may have no more decimal places than ISO 4217 gives its currency (two if it's unlisted),
  apart from trailing zeros, and no exponent or thousands separator.
- Two columns with the same name are refused, even if they'd be ignored.
- A quoted cell may run over several lines. It's refused if it also has a row's worth of commas and a
  date between them, since that's what two stray quotes make of the rows that they enclose.
- A book amount is refused if its sign is opposite to the amount's, or if it differs from an amount
  in the same currency.
- So that sums stay exact, an amount has to be under about 9.2 × 10^14, a rate under about
  9.2 × 10^6 with at most 12 places, and all entries together worth at most 10^20.
- A file may be named only once, as an input or an output.
- The report warns of a company that's named but has no entries, and of book amounts more than 10%
  from the closing rate.
