# Reviews

## 2027-01-09, of bc211cb
Three bugs. In each, the pairs' differences are right, and no proved claim is broken.

Tried, on the built program:
- A close, its drafts posted, a payment and the next close, for each kind of mistake, with the seller
  or the buyer prevailing, and with single payments and batches. That found bugs 1 and 2.
- 40,000 small random ledgers, looking for a panic, a broken rule 9 or 12, a grid that depends on the
  order of the rows, and a tolerance that changes other rows, the saved matches or the sum of the
  Differences. Nothing was found, and the given cases all come out as given.
- Odd amounts, dates, rates, tolerances and references, the limits, and the decimal places of some
  50 currencies. Files that are cut short, doubled, linked, piped or have stray quotes, and a full
  disk. Nothing was found but what's listed for the owner.
- Large ledgers with many equal amounts. That found bug 3.

The rows below go under `company,sister,side,date,reference,currency,amount,book_amount`. Berlin,
Paris and Rome keep their books in EUR, and the options are
`--month 2026-12 --currency EUR --prevails seller` unless others are given.

### Bug 1: a dispute that was corrected comes back once the invoice is paid, and grows at each close
    Berlin,Paris,receivable,2026-11-03,INV-1,EUR,900,
    Paris,Berlin,payable,2026-11-04,INV-1,EUR,1000,
    Paris,Berlin,payable,2026-11-30,INV-1,EUR,-100,
    Paris,Berlin,payable,2026-12-15,INV-1,EUR,-900,
    Berlin,Paris,receivable,2026-12-16,PAY-7,EUR,-900,

The third row is November's draft, posted with its reference. November then has nothing to adjust.
The last two are the payment, which Berlin books under the bank's reference.

**Right:** nothing to adjust, and exit code 0. Both companies have booked 900 and its payment, and
README.md says that later runs match drafts that are posted with their references.

**Got:** Disputed -100.00 and One-sided 100.00, two drafts against suspense, and exit code 1. If each
close's drafts are posted, with no other new entry, the next closes show Disputed -200, -300, -600
and -1,200, with as much One-sided, and have 3, 3, 4 and 5 drafts.

It also goes wrong in these ways:
- With the two payments' references swapped, it gives Disputed -900.00 and One-sided 900.00. It says
  that only Paris has booked the payment, and drafts taking it back.
- With `--batches`, if Paris pays this invoice and others of 5,000 and 7,000 in one transfer, PAY-7,
  and Berlin books a line for each, the batch isn't matched. There are five drafts, one of 12,900.
- No draft is needed. Berlin books 1,000 and a credit note of -100 under INV-1, Paris books the net
  900, and the payment is as above. That gives Disputed 900.00 and One-sided -900.00.

### Bug 2: posting a bridge makes false findings next month, when its invoice is paid
    Berlin,Paris,receivable,2026-11-27,INV-1,EUR,100,
    Paris,Berlin,payable,2026-11-30,INV-1,EUR,100,
    Paris,Berlin,payable,2026-12-01,INV-1,EUR,-100,
    Paris,Berlin,payable,2026-12-03,INV-1,EUR,100,

The second and third rows are November's bridge and its reversal, as drafted. Add one of these:

| Rows added | Right | Got |
|-|-|-|
| A part payment: `Paris,Berlin,payable,2026-12-15,PAY-7,EUR,-40,` and `Berlin,Paris,receivable,2026-12-16,INV-1,EUR,-40,` | Nothing to adjust | Disputed 60.00, One-sided -60.00, and three drafts |
| A payment across month end: `Berlin,Paris,receivable,2026-12-30,INV-1,EUR,-100,` and `Paris,Berlin,payable,2027-01-03,PAY-7,EUR,-100,` | Timing -100.00, and a bridge | One-sided -100.00. It says that only Paris has booked the invoice, and drafts taking it back for good |
| With `--batches`, a payment run: both book INV-2 of 5,000 on 2026-11-05, Paris pays -5,100 as PAY-7 on 2026-12-15, and Berlin books -100 as INV-1 and -5,000 as INV-2 on 2026-12-16 | Nothing to adjust | Three one-sided findings and drafts, of 100, 5,100 and 5,000 |

**Why:** each right answer is what the program gives without the bridge's two rows, which add up to
nothing. README.md says that last month's bridges aren't taken for payments, and that posting them
leaves the causes the same. NOTES.md's rule for bridges is narrower than that, but no owner would
want these drafts. In the second case, Paris would be 100 off once its own payment is counted.

### Bug 3: old bridges or accruals of one amount take minutes
    Berlin,Paris,receivable,2026-11-30,X,EUR,90,

Then, for each n from 1 to N, an accrual that reverses itself, such as a fee for each employee:

    Paris,Berlin,payable,2026-11-30,Rn,EUR,90,
    Paris,Berlin,payable,2026-12-01,Rn,EUR,-90,

**Right:** one one-sided 90.00, in about the time that it takes if the reversals are dated 2026-12-02.
README.md says that old bridges can make a run take "several times as long".

**Got:** that answer, in a time that grows with N times the size of all the ledgers.

| N | Other entries, which all agree, between Berlin and Rome | Reversed on 12-02 | Reversed on 12-01 |
|-|-|-|-|
| 2,000 | none | 0.01 s | 2.7 s |
| 4,000 | none | 0.02 s | 12 s |
| 10,000 | none | 0.05 s | 77 s |
| 200 | 500,000 | 1 s | 81 s |

### For the owner to decide
These were each tried. They're as README.md or NOTES.md says, or neither rules them out, but they
could hurt.

- **`--tolerance` hides large mistakes that offset each other** (NOTES.md's second question). An
  invoice of 50,000 in transit and an unrelated 50,000 that only the buyer has give exit code 0 under
  `--tolerance 5`, and "a net difference of 0.00 EUR". Keep such a pair, or warn?
- **`--tolerance 5` keeps a dispute of 2.00 EUR,** though the ticket passes it over (the first
  question).
- **A pair that agrees at an old rate isn't revalued.** If both hold 100,000 USD at 86,000.00 EUR,
  and it's worth 92,000.00, there's nothing to adjust. If one has 86,000.01, each is revalued by
  about 6,000.
- **Chance matches hide mistakes, with exit code 0.** References 1-11 and 11-1 count as the same, at
  any distance. With `--batches`, unrelated invoices of 60 and 40 agree with any 100 that's near.
  And N/A counts as a reference, so unrelated entries that have it are in dispute.
- **An amount of 0 with any book amount is exchange, with no warning.** A row of 0 USD, booked at
  50,000 EUR, gives 50,000.00 of Exchange.
- **A rates file that's cut short in its last number is taken as it is.** In example/, 0.006 for
  0.00613 moves the total Exchange from -500.00 to -631.38, with no warning. Warn if a file's last
  line has no line break?
- **A copy of a ledger under another name** is counted twice, with no warning.
- **1.000 is read as 1.00 EUR,** though a German export means a thousand.
- **Some gaps get the wrong cause.** A missed monthly fee under one reference is timing, and so is an
  entry whose partner is dated 2062, which does get a warning. `--transit 45` bridges November's
  entries. An invoice that's booked and paid under the wrong sister is one-sided, and isn't moved.
- **A run that exits with 2 may have saved the journal,** if `--matches` can't be saved or names the
  same new file.

The three cases of a bridge that doesn't find its batch are as README.md gives them.
