company,sister,side,date,reference,currency,amount,book_amount
Berlin,Boston,receivable,2026-12-03,B-101,USD,50000.00,45500.00
Berlin,Boston,receivable,2026-12-30,B-104,USD,12000.00,11040.00
Berlin,London,receivable,2026-12-10,B-102,EUR,8400.00,
Berlin,Osaka,receivable,2026-12-15,B-103,EUR,3000.00,
Berlin,Osaka,payable,2026-12-18,O-55,JPY,1500000,9195.00
