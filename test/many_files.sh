#!/bin/sh
# Runs the built program on a group of 100 companies, with a ledger for each company and sister. It
# takes about a second, and minutes if anything compares every file with every other.
set -eu

awk 'BEGIN {
  print "company,currency" > "companies.csv"
  for (company = 0; company < 100; company++) {
    print "C" company ",EUR" > "companies.csv"
    for (sister = 0; sister < 100; sister++) {
      if (sister == company) continue
      file = "ledger-" company "-" sister
      print "company,sister,side,date,reference,currency,amount,book_amount" > file
      print "C" company ",C" sister ",receivable,2026-12-10,A,EUR,5," > file
      print "C" company ",C" sister ",payable,2026-12-10,A,EUR,5," > file
      close(file)
    }
  }
}'
echo date,currency,rate > rates.csv

timeout 45 "$PROGRAM" --month 2026-12 --currency EUR --companies companies.csv --rates rates.csv \
  --prevails seller --matches matches.csv ledger-* > report
grep -qx "Pairs that disagree: 0 of 9900" report
