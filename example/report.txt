Sister company balances at 2026-12-31
Pairs that disagree: 5 of 6

Receivable minus payable, in EUR at closing rates
Seller  Buyer   Receivable    Payable  Difference  Exchange     Timing  Wrong sister  Disputed  One-sided  Rounding
Berlin  Boston   56,540.00  46,000.00   10,540.00   -500.00  11,040.00             -         -          -         -
Berlin  London    8,400.00   4,800.00    3,600.00         -          -             -  3,600.00          -         -
Berlin  Osaka     3,000.00          -    3,000.00         -          -      3,000.00         -          -         -
Boston  London      588.80          -      588.80         -          -             -         -     588.80         -
London  Osaka            -   3,000.00   -3,000.00         -          -     -3,000.00         -          -         -
Total            68,528.80  53,800.00   14,728.80   -500.00  11,040.00             -  3,600.00     588.80         -

Disagreements in the original currency
Seller  Buyer   Cause            Difference  Why
Berlin  Boston  Timing        12,000.00 USD  Entries dated after month end close the gap
                                               Berlin: 12,000.00 USD on 2026-12-30, B-104 (berlin.csv:3)
                                               Boston: 12,000.00 USD on 2027-01-04, B104 (boston.csv:3)
Berlin  London  Disputed       3,600.00 EUR  The same reference, but another amount or currency
                                               Berlin: 8,400.00 EUR on 2026-12-10, B-102 (berlin.csv:4)
                                               London: 4,800.00 EUR on 2026-12-11, B-102 (london.csv:2)
Berlin  Osaka   Wrong sister   3,000.00 EUR  Osaka named London in place of Berlin
                                               Berlin: 3,000.00 EUR on 2026-12-15, B-103 (berlin.csv:5)
                                               Osaka: 3,000.00 EUR on 2026-12-16, B-103 (osaka.csv:2)
Boston  London  One-sided        640.00 USD  Only Boston has booked it
                                               Boston: 640.00 USD on 2026-12-12, US-7 (boston.csv:4)
London  Osaka   Wrong sister  -3,000.00 EUR  Osaka named London in place of Berlin
                                               Berlin: 3,000.00 EUR on 2026-12-15, B-103 (berlin.csv:5)
                                               Osaka: 3,000.00 EUR on 2026-12-16, B-103 (osaka.csv:2)

Draft adjusting entries, where the books of the seller prevail
Entry  Date        Company  Account                  Sister      Debit     Credit       Memo
    1  2026-12-31  Berlin   Intercompany receivable  Boston     500.00             EUR  Revalue to the closing rate
                            Exchange gain or loss    Boston                500.00  EUR    the balance in USD
    2  2026-12-31  Boston   Intercompany payable     Berlin             12,000.00  USD  Bridge month end
                            In transit               Berlin  12,000.00             USD    12,000.00 USD, B-104
    3  2027-01-01  Boston   Intercompany payable     Berlin  12,000.00             USD  Reverse the month-end bridge
                            In transit               Berlin             12,000.00  USD    12,000.00 USD, B-104
    4  2026-12-31  London   Intercompany payable     Berlin              3,076.92  GBP  Take the prevailing amount
                            Intercompany suspense    Berlin   3,076.92             GBP    3,600.00 EUR, B-102
    5  2026-12-31  London   Intercompany payable     Boston                503.25  GBP  Follow the prevailing books
                            Intercompany suspense    Boston     503.25             GBP    640.00 USD, US-7
    6  2026-12-31  London   Intercompany payable     Berlin                  0.01  GBP  Revalue to the closing rate
                            Exchange gain or loss    Berlin       0.01             GBP    the balance in EUR
    7  2026-12-31  Osaka    Intercompany payable     London    489,396             JPY  Move to the right sister
                            Intercompany payable     Berlin               489,396  JPY    3,000.00 EUR, B-103
