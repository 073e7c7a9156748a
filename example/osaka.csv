company,sister,side,date,reference,currency,amount,book_amount
Osaka,London,payable,2026-12-16,B-103,EUR,3000.00,489396
Osaka,Berlin,receivable,2026-12-17,O-55,JPY,1500000,
