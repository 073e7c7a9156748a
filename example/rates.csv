date,currency,rate
2026-12-31,USD,0.92
2026-12-31,GBP,1.17
2026-12-31,JPY,0.00613
