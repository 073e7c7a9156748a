# Notes

## Open questions about the spec
- **Does the rule about whose books prevail cover every cause?** We apply it to timing, disputed
  amounts and one-sided entries. An entry booked against the wrong sister is moved by the company
  that named the wrong sister, and a foreign balance is revalued by the company that holds it, even
  if that company prevails. Otherwise a bystander would book a debt that it never had, or a company
  would change an amount that both sides agree on.
- **Which rule does the group have?** The spec doesn't say, so the user has to choose on each run:
  the seller's books, the buyer's, or those of the more senior company.
- **What shows that a difference is timing?** We ask for evidence: an entry dated after month end
  that closes the gap. The user may also name a number of last days that count as in transit.

## Rules that must always hold
1. Every proposed entry balances exactly in its company's currency.
2. The causes listed for a pair add up to that pair's full difference.
3. A disagreement in the original currency is never explained away as an exchange rate effect.
4. No ledger entry is left out or counted twice.
5. The company whose books prevail is never asked to give way on an amount or a date.
6. Once the drafts are posted, every pair agrees in every original currency.
7. Input that can't be read exactly is refused with its file and line, and nothing is drafted.
