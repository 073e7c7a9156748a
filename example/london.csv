company,sister,side,date,reference,currency,amount,book_amount
London,Berlin,payable,2026-12-11,B-102,EUR,4800.00,4102.56
