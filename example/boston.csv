company,sister,side,date,reference,currency,amount,book_amount
Boston,Berlin,payable,2026-12-04,B101,USD,50000.00,
Boston,Berlin,payable,2027-01-04,B104,USD,12000.00,
Boston,London,receivable,2026-12-12,US-7,USD,640.00,
