#!/bin/sh
# Runs the built program on large ledgers: an ordinary one, and ones whose entries all look alike,
# which would take hours if any search compared every entry with every other.
set -eu

sales=${SALES:-100000}
awk 'BEGIN {
  print "company,currency"
  for (n = 0; n < 100; n++) print "C" n "," (n % 2 ? "USD" : "EUR")
}' > companies.csv
printf 'date,currency,rate\n2026-12-31,USD,0.8\n' > rates.csv

# Takes a name, awk statements that book sale number n, how many entries should be drafted, and
# any option.
check() {
  awk -v sales="$sales" '
    function book(company, sister, side, date, reference, euros) {
      printf "C%d,C%d,%s,%s,%s,EUR,%d,%.2f\n", company, sister, side, date, reference, euros,
        company % 2 ? euros * 1.25 : euros
    }
    BEGIN {
      print "company,sister,side,date,reference,currency,amount,book_amount"
      for (n = 0; n < sales; n++) { '"$2"' }
    }' > ledger.csv
  start=$(date +%s)
  code=0
  "$PROGRAM" --month 2026-12 --currency EUR --companies companies.csv --rates rates.csv \
    --prevails seller --journal journal.csv --matches matches.csv ${4:-} ledger.csv > report ||
    code=$?
  echo "$1: $(($(wc -l < ledger.csv) - 1)) entries took $(($(date +%s) - start)) s"
  test "$code" = 1
  test "$(wc -l < matches.csv)" = "$(wc -l < ledger.csv)"
  test "$(wc -l < journal.csv)" = $((2 * $3 + 1))
}

check "one buyer in a hundred books too little" '
  seller = n % 100; buyer = (seller + 1 + int(n / 100) % 99) % 100
  book(seller, buyer, "receivable", "2026-12-10", "R" n, 1000 + n)
  book(buyer, seller, "payable", "2026-12-11", "R" n, 1000 + n - (n % 100 == 0))' $((sales / 100))

check "every entry has too many candidates under other sisters" '
  book(0, 1, "receivable", "2026-12-10", "R" n, 500)
  book(1, 2, "payable", "2026-12-10", "X" n, 500)' $((2 * sales))

check "every entry is in one dispute" '
  book(0, 1, "receivable", "2026-12-10", "R", 500)
  book(1, 0, "payable", "2026-12-10", "R", 400)' 1

check "every invoice is rebooked" '
  book(0, 1, "receivable", "2026-12-10", "R" n, 1000 + n)
  book(1, 0, "payable", "2026-12-10", "R" n, 900 + n)
  book(1, 0, "payable", "2026-12-11", "R" n, -900 - n)
  book(1, 0, "payable", "2026-12-11", "R" n, 950 + n)' "$sales"

check "one entry could be the partner of any rebooked invoice" '
  if (n == 0) book(0, 1, "receivable", "2026-12-10", "X", 90)
  book(1, 0, "payable", "2026-12-10", "R" n, 90)
  book(1, 0, "payable", "2026-12-11", "R" n, -90)
  book(1, 0, "payable", "2026-12-11", "R" n, 95)' $((sales + 1))

check "one invoice is rebooked over and over" '
  if (n == 0) book(0, 1, "receivable", "2026-12-10", "R", 90)
  if (n == 0) book(1, 0, "payable", "2026-12-11", "R", 95)
  book(1, 0, "payable", "2026-12-10", "R", 90)
  book(1, 0, "payable", "2026-12-11", "R", -90)' 1

check "every corrected invoice is paid, and only one company quotes it" '
  if (n >= sales / 4) break
  if (n == 0) book(0, 1, "receivable", "2026-12-10", "X", 1)
  book(0, 1, "receivable", "2026-11-03", "R" n, 900)
  book(1, 0, "payable", "2026-11-04", "R" n, 1000)
  book(1, 0, "payable", "2026-11-30", "R" n, -100)
  book(n % 2, 1 - n % 2, n % 2 ? "payable" : "receivable", "2026-12-15", "R" n, -900)
  book(1 - n % 2, n % 2, n % 2 ? "receivable" : "payable", "2026-12-16", "P" n, -900)' 1

check "every bridge for two lines is posted" '
  if (n >= sales / 4) break
  if (n == 0) book(0, 1, "receivable", "2026-12-10", "X", 1)
  book(1, 0, "payable", "2026-12-30", "R" n, -100)
  book(1, 0, "payable", "2026-12-30", "R" n, -200)
  book(0, 1, "receivable", "2027-01-02", "R" n, -300)
  book(1, 0, "payable", "2026-12-31", "R" n, 300)
  book(1, 0, "payable", "2027-01-01", "R" n, -300)' 1

# In these, a batch has 2,000 lines.
check "each transfer pays a batch, and one in ten is in transit" '
  run = int(n / 2000); seller = run % 100; buyer = (seller + 1 + int(run / 100)) % 100
  book(seller, buyer, "receivable", "2026-11-10", "R" n, 10 + run)
  book(buyer, seller, "payable", "2026-11-11", "R" n, 10 + run)
  book(seller, buyer, "receivable", run % 10 ? "2026-12-30" : "2027-01-04", "R" n, -10 - run)
  if (n % 2000 == 0)
    book(buyer, seller, "payable", "2026-12-29", run % 3 ? "PAY" : "R" n, -2000 * (10 + run))
  ' $((sales / 10000)) --batches

check "each batch has a transfer under the wrong sister" '
  run = int(n / 2000); seller = run % 100; buyer = (seller + 1 + int(run / 100)) % 100
  book(seller, buyer, "receivable", "2026-12-10", "R" n, -10 - run)
  if (n % 2000 == 0)
    book(buyer, (buyer + 50) % 100, "payable", "2026-12-11", "PAY", -2000 * (10 + run))
  ' $((sales / 2000)) --batches

check "every batch has the total of a great many entries that it doesn't quote" '
  date = sprintf("%d-01-01", 1000 + n % (sales / 100))
  book(0, 1, "receivable", date, "R" n, 5)
  book(1, 0, "payable", "2026-12-10", "X" n, 500)' $((2 * sales)) --batches

# The buyer swaps two sellers' invoices each time, so only the one stray entry leaves a gap.
check "both buyers' chains of moves are kept, though only one has a difference" '
  buyer = n % 2; seller = 2 + int(n / 2) % 97
  book(seller, buyer, "receivable", "2026-12-10", "A" n, 1000 + n)
  book(buyer, seller + 1, "payable", "2026-12-10", "A" n, 1000 + n)
  book(seller + 1, buyer, "receivable", "2026-12-10", "B" n, 1000 + n)
  book(buyer, seller, "payable", "2026-12-10", "B" n, 1000 + n)
  if (n == 0) book(2, 0, "receivable", "2026-12-10", "X", 1)' $((2 * sales + 1)) "--tolerance 5"
grep -qx "Pairs that disagree: 196 of 196" report
