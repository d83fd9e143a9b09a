Acme owes 0.00
  Promised 100% of gifts from the public, first 25.00 per donor, with no cap, once donors reach 1.
  Not triggered: the donor count is 0, which is 1 short.

Birch owes 0.00
  Promised a lump sum of 500.00, once donors reach 1,000.
  Not triggered: the donor count is 0, which is 1,000 short.

Public gifts     0.00
Sponsors' bills  0.00
Total raised     0.00

One more public donation of 100.00 from a new donor on 2026-12-01 would add 125.00, for a total of 125.00:
  The donation  +100.00
  Acme           +25.00  is triggered
