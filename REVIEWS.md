# Reviews
Each review describes the commit that it names. Since then, bugs 1, 2, 4 and 5 have been mended,
`--tolerance` keeps every pair that has a disagreement, and an output can't replace a ledger. The
other findings stand, and README.md gives bugs 3, 6 and 7 as limits.

## 2027-01-09, of bc211cb
Three bugs. In each, the pairs' differences are right, and no proved claim is broken.

Tried, on the built program:
- A close, its drafts posted, a payment and the next close, for each kind of mistake, with the seller
  or the buyer prevailing, and with single payments and batches. That found bugs 1 and 2.
- 40,000 small random ledgers, looking for a panic, a broken rule 9 or 12, a grid that depends on the
  order of the rows, and a tolerance that changes other rows, the saved matches or the sum of the
  Differences. Nothing was found, and the given cases all come out as given.
- Odd amounts, dates, rates, tolerances and references, the limits, and the decimal places of some
  50 currencies. Files that are cut short, doubled, linked, piped or have stray quotes, and a full
  disk. Nothing was found but what's listed for the owner.
- Large ledgers with many equal amounts. That found bug 3.

The rows below go under `company,sister,side,date,reference,currency,amount,book_amount`. Berlin,
Paris and Rome keep their books in EUR, and the options are
`--month 2026-12 --currency EUR --prevails seller` unless others are given.

### Bug 1: a dispute that was corrected comes back once the invoice is paid, and grows at each close
    Berlin,Paris,receivable,2026-11-03,INV-1,EUR,900,
    Paris,Berlin,payable,2026-11-04,INV-1,EUR,1000,
    Paris,Berlin,payable,2026-11-30,INV-1,EUR,-100,
    Paris,Berlin,payable,2026-12-15,INV-1,EUR,-900,
    Berlin,Paris,receivable,2026-12-16,PAY-7,EUR,-900,

The third row is November's draft, posted with its reference. November then has nothing to adjust.
The last two are the payment, which Berlin books under the bank's reference.

**Right:** nothing to adjust, and exit code 0. Both companies have booked 900 and its payment, and
README.md says that later runs match drafts that are posted with their references.

**Got:** Disputed -100.00 and One-sided 100.00, two drafts against suspense, and exit code 1. If each
close's drafts are posted, with no other new entry, the next closes show Disputed -200, -300, -600
and -1,200, with as much One-sided, and have 3, 3, 4 and 5 drafts.

It also goes wrong in these ways:
- With the two payments' references swapped, it gives Disputed -900.00 and One-sided 900.00. It says
  that only Paris has booked the payment, and drafts taking it back.
- With `--batches`, if Paris pays this invoice and others of 5,000 and 7,000 in one transfer, PAY-7,
  and Berlin books a line for each, the batch isn't matched. There are five drafts, one of 12,900.
- No draft is needed. Berlin books 1,000 and a credit note of -100 under INV-1, Paris books the net
  900, and the payment is as above. That gives Disputed 900.00 and One-sided -900.00.

### Bug 2: posting a bridge makes false findings next month, when its invoice is paid
    Berlin,Paris,receivable,2026-11-27,INV-1,EUR,100,
    Paris,Berlin,payable,2026-11-30,INV-1,EUR,100,
    Paris,Berlin,payable,2026-12-01,INV-1,EUR,-100,
    Paris,Berlin,payable,2026-12-03,INV-1,EUR,100,

The second and third rows are November's bridge and its reversal, as drafted. Add one of these:

| Rows added | Right | Got |
|-|-|-|
| A part payment: `Paris,Berlin,payable,2026-12-15,PAY-7,EUR,-40,` and `Berlin,Paris,receivable,2026-12-16,INV-1,EUR,-40,` | Nothing to adjust | Disputed 60.00, One-sided -60.00, and three drafts |
| A payment across month end: `Berlin,Paris,receivable,2026-12-30,INV-1,EUR,-100,` and `Paris,Berlin,payable,2027-01-03,PAY-7,EUR,-100,` | Timing -100.00, and a bridge | One-sided -100.00. It says that only Paris has booked the invoice, and drafts taking it back for good |
| With `--batches`, a payment run: both book INV-2 of 5,000 on 2026-11-05, Paris pays -5,100 as PAY-7 on 2026-12-15, and Berlin books -100 as INV-1 and -5,000 as INV-2 on 2026-12-16 | Nothing to adjust | Three one-sided findings and drafts, of 100, 5,100 and 5,000 |

**Why:** each right answer is what the program gives without the bridge's two rows, which add up to
nothing. README.md says that last month's bridges aren't taken for payments, and that posting them
leaves the causes the same. NOTES.md's rule for bridges is narrower than that, but no owner would
want these drafts. In the second case, Paris would be 100 off once its own payment is counted.

### Bug 3: old bridges or accruals of one amount take minutes
    Berlin,Paris,receivable,2026-11-30,X,EUR,90,

Then, for each n from 1 to N, an accrual that reverses itself, such as a fee for each employee:

    Paris,Berlin,payable,2026-11-30,Rn,EUR,90,
    Paris,Berlin,payable,2026-12-01,Rn,EUR,-90,

**Right:** one one-sided 90.00, in about the time that it takes if the reversals are dated 2026-12-02.
README.md says that old bridges can make a run take "several times as long".

**Got:** that answer, in a time that grows with N times the size of all the ledgers.

| N | Other entries, which all agree, between Berlin and Rome | Reversed on 12-02 | Reversed on 12-01 |
|-|-|-|-|
| 2,000 | none | 0.01 s | 2.7 s |
| 4,000 | none | 0.02 s | 12 s |
| 10,000 | none | 0.05 s | 77 s |
| 200 | 500,000 | 1 s | 81 s |

### For the owner to decide
These were each tried. They're as README.md or NOTES.md says, or neither rules them out, but they
could hurt.

- **`--tolerance` hides large mistakes that offset each other** (NOTES.md's second question). An
  invoice of 50,000 in transit and an unrelated 50,000 that only the buyer has give exit code 0 under
  `--tolerance 5`, and "a net difference of 0.00 EUR". Keep such a pair, or warn?
- **`--tolerance 5` keeps a dispute of 2.00 EUR,** though the ticket passes it over (the first
  question).
- **A pair that agrees at an old rate isn't revalued.** If both hold 100,000 USD at 86,000.00 EUR,
  and it's worth 92,000.00, there's nothing to adjust. If one has 86,000.01, each is revalued by
  about 6,000.
- **Chance matches hide mistakes, with exit code 0.** References 1-11 and 11-1 count as the same, at
  any distance. With `--batches`, unrelated invoices of 60 and 40 agree with any 100 that's near.
  And N/A counts as a reference, so unrelated entries that have it are in dispute.
- **An amount of 0 with any book amount is exchange, with no warning.** A row of 0 USD, booked at
  50,000 EUR, gives 50,000.00 of Exchange.
- **A rates file that's cut short in its last number is taken as it is.** In example/, 0.006 for
  0.00613 moves the total Exchange from -500.00 to -631.38, with no warning. Warn if a file's last
  line has no line break?
- **A copy of a ledger under another name** is counted twice, with no warning.
- **1.000 is read as 1.00 EUR,** though a German export means a thousand.
- **Some gaps get the wrong cause.** A missed monthly fee under one reference is timing, and so is an
  entry whose partner is dated 2062, which does get a warning. `--transit 45` bridges November's
  entries. An invoice that's booked and paid under the wrong sister is one-sided, and isn't moved.
- **A run that exits with 2 may have saved the journal,** if `--matches` can't be saved or names the
  same new file.

The three cases of a bridge that doesn't find its batch are as README.md gives them.

## 2027-01-09, of 9a211ed
Four more bugs, numbered on from those above, which are still open. In each, the pairs' differences
are right, and no proved claim is broken. None needs a draft to have been posted.

Tried, on the built program, where the first review didn't look:
- 5,940 histories of one reference, against the causes that were planted. Each has an invoice, a
  whole or part payment or none, and perhaps a second charge. They vary in what's late, missing,
  doubled or under the wrong sister, and in who quotes the reference. Where the causes were right,
  the drafts were posted and the same month was run again. That found bugs 4 and 5, and more ways
  into bug 1. Fees of several lines and odd spaces, tried by hand, gave bugs 6 and 7.
- 3,000 groups with books in six currencies, over three closes with changing rates, under all three
  rules. Receivable, Payable, Difference and Exchange matched exact sums made separately, and each
  month had nothing to adjust once its journal was posted.
- Bare CRs, a byte-order mark, UTF-16, ragged rows, control characters, other forms of date, the
  calendar's ends, the largest `--window` and `--transit`, and the saved files given back as ledgers.
  Nothing was found but what's listed for the owner.
- 100,000 to 300,000 entries, with 5,000 companies, moves that were taken back, rebookings, or few
  amounts and references. Each took under 6 seconds, unless it had the entries of bug 3. An ordinary
  invoice on a month's last day that's reversed and rebooked the next day is one of those.

The columns, companies and options are as above.

### Bug 4: next month's fee gives false drafts for a month in which everything agrees
    Berlin,Paris,receivable,2026-12-01,RENT,EUR,100,
    Paris,Berlin,payable,2026-12-03,RENT,EUR,100,
    Paris,Berlin,payable,2026-12-15,PAY-7,EUR,-100,
    Berlin,Paris,receivable,2026-12-16,RENT,EUR,-100,
    Berlin,Paris,receivable,2027-01-02,RENT,EUR,100,

Both have booked December's rent and its payment, which Paris books under the bank's reference.
Berlin has also charged January's rent, and README.md asks for such entries.

**Right:** nothing to adjust, and exit code 0, as without the last row. Nobody has made a mistake,
and nothing is in transit at month end.

**Got:** Timing -100.00, One-sided 100.00, three drafts, and exit code 1. It says that only Paris has
booked the payment, and drafts taking it back, against suspense. If that's posted and Paris then
books January's rent, January's close is 100 off. If it isn't posted, that close is clean.

If Berlin's second charge is dated 2026-12-20, and Paris books it on 2027-01-03, the right answer is
Timing 100.00 and a bridge. It gives One-sided 100.00, and a draft against suspense for the payment.

### Bug 5: an invoice that's booked late isn't timing, if it has been paid
    Berlin,Paris,receivable,2026-12-10,INV-1,EUR,100,
    Paris,Berlin,payable,2026-12-15,PAY-7,EUR,-100,
    Berlin,Paris,receivable,2026-12-16,INV-1,EUR,-100,
    Paris,Berlin,payable,2027-01-04,INV-1,EUR,100,

Paris pays in advance, and books the invoice in January.

**Right:** Timing 100.00, and a bridge. An entry after month end closes the gap, under the invoice's
own reference and in its amount. That's the answer if both payments have one reference, or if they're
of 99.

**Got:** One-sided 100.00. It says that only Paris has booked the payment, and drafts taking it back
for good. If that's posted, January's close is 100 off, and otherwise it's clean. The same happens
with the companies' parts swapped. With `--batches`, if PAY-7 is of -5,100 and also pays an agreed
INV-2 of 5,000, the batch isn't matched, and there are one-sided drafts of 5,100 and 5,000.

### Bug 6: a fee of two lines that's booked late isn't timing, once the next one is charged
    Berlin,Paris,receivable,2026-12-01,FEE,EUR,60,
    Berlin,Paris,receivable,2026-12-01,FEE,EUR,40,
    Berlin,Paris,receivable,2027-01-02,FEE,EUR,60,
    Berlin,Paris,receivable,2027-01-02,FEE,EUR,40,
    Paris,Berlin,payable,2027-01-03,FEE,EUR,100,

**Right:** Timing 100.00, and a bridge. NOTES.md says that next month's entries are evidence if "the
month's own entries are still waiting for just that amount". That's the answer if each fee is one
line of 100, or if January's lines are dated 2027-01-03 or 2027-01-04.

**Got:** One-sided 100.00, with drafts of 60 and 40 against suspense, so Paris would have December's
fee twice. It's the same if January's fee is one line of 100, dated 2027-01-08.

### Bug 7: a no-break or full-width space makes a reference differ
    Berlin,Paris,receivable,2026-12-01,INV 1,EUR,100,
    Paris,Berlin,payable,2027-01-04,INV 1,EUR,100,

Replace the space in the second row with U+00A0, U+202F or U+3000, as in text that's pasted from a
web page or typed in Japanese.

**Right:** Timing 100.00, and a bridge, as with a plain space or a tab. NOTES.md says that references
are compared without spaces, and there it limits only punctuation to ASCII.

**Got:** One-sided 100.00, and a draft against suspense, so Paris would have the invoice twice.

### More ways into bug 1
It needs no dispute. In each of these, Berlin books 1,000 under INV-1, Paris has put its own slip
right under INV-1, and there should be nothing to adjust. Paris then pays as PAY-7, and Berlin books
that a day later under INV-1.

| Paris's entries | Paid | Got |
|-|-|-|
| 1,000, 1,000 and -1,000, as when the draft for a duplicate is posted | 400 | Disputed 600.00, One-sided -600.00, and three drafts |
| The same | 1,000 | Two one-sided drafts of 1,000 |
| 1,200, -1,200 and 1,000 | 1,000 | Disputed 200.00, One-sided -200.00, and three drafts |

### For the owner to decide
- **`--journal` overwrites a ledger without a word, if its own file name is left out.**
  `--journal berlin.csv boston.csv london.csv osaka.csv`, which is what a shell makes of
  `--journal` before a pattern, replaces Berlin's ledger with the journal. The only sign is the
  warning that Berlin has no entries. Refuse to replace a file that has a ledger's header?
- **A wrong sister is missed if the invoice's payment is in transit.** Paris books Berlin's INV-1
  under Rome. Berlin books its payment on 12-30, and Paris on 01-02, under Berlin and as INV-1.
  Berlin and Paris get no row, and Paris is told to take the invoice back against suspense, which
  leaves it off by that much in January. With Paris's payment dated 12-31, the invoice is moved.
  README.md only warns of this for a payment "that the sister hasn't booked".
- **The journal's references aren't protected from a spreadsheet.** 000123, 1234567890123456, 1-11
  and MAR12 are saved as they are, with no byte-order mark. By `stet doc csv.Writer.for_people`,
  Excel changes such codes and garbles names that aren't ASCII, though I couldn't try that. A draft
  that's posted under a changed reference no longer has its entry's.
