entry,date,company,account,sister,book_currency,debit,credit,original_currency,original_amount,reference,memo
1,2026-12-31,Berlin,Intercompany receivable,Boston,EUR,500.00,,USD,0.00,,Revalue to the closing rate
1,2026-12-31,Berlin,Exchange gain or loss,Boston,EUR,,500.00,USD,0.00,,Revalue to the closing rate
"2","2026-12-31","Boston","Intercompany payable","Berlin","USD","","12000.00","USD","-12000.00","B-104","Bridge month end"
2,2026-12-31,Boston,In transit,Berlin,USD,12000.00,,USD,12000.00,B-104,Bridge month end
3,2027-01-01,Boston,Intercompany payable,Berlin,USD,12000.00,,USD,12000.00,B-104,Reverse the month-end bridge
"3","2027-01-01","Boston","In transit","Berlin","USD","","12000.00","USD","-12000.00","B-104","Reverse the month-end bridge"
"4","2026-12-31","London","Intercompany payable","Berlin","GBP","","3076.92","EUR","-3600.00","B-102","Take the prevailing amount"
4,2026-12-31,London,Intercompany suspense,Berlin,GBP,3076.92,,EUR,3600.00,B-102,Take the prevailing amount
"5","2026-12-31","London","Intercompany payable","Boston","GBP","","503.25","USD","-640.00","US-7","Follow the prevailing books"
5,2026-12-31,London,Intercompany suspense,Boston,GBP,503.25,,USD,640.00,US-7,Follow the prevailing books
6,2026-12-31,London,Intercompany payable,Berlin,GBP,,0.01,EUR,0.00,,Revalue to the closing rate
6,2026-12-31,London,Exchange gain or loss,Berlin,GBP,0.01,,EUR,0.00,,Revalue to the closing rate
7,2026-12-31,Osaka,Intercompany payable,London,JPY,489396,,EUR,3000.00,B-103,Move to the right sister
"7","2026-12-31","Osaka","Intercompany payable","Berlin","JPY","","489396","EUR","-3000.00","B-103","Move to the right sister"
