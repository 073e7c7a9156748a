Sister company balances at 2026-12-31
Pairs that disagree: 5 of 6

Receivable minus payable, in EUR at closing rates
Seller  Buyer   Receivable    Payable  Difference  Exchange     Timing  Wrong sister  Disputed  One-sided  Rounding
Berlin  Boston   56,540.00  46,000.00   10,540.00   -500.00  11,040.00             -         -          -         -
Berlin  London    8,400.00   4,800.00    3,600.00         -          -             -  3,600.00          -         -
Berlin  Osaka     3,000.00          -    3,000.00         -          -      3,000.00         -          -         -
Boston  London      588.80          -      588.80         -          -             -         -     588.80         -
London  Osaka            -   3,000.00   -3,000.00         -          -     -3,000.00         -          -         -
Total            68,528.80  53,800.00   14,728.80   -500.00  11,040.00             -  3,600.00     588.80         -
