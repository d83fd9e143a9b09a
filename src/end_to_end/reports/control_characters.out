Acme owes 280.00
  Promised 100% of gifts from the public, first 250.00 per donor, with no cap.
  It leaves out 250.00 over its limit per donor.
  It matches 280.00 from the public.
  100% of 280.00 is 280.00.

Birch owes 0.00
  Promised a lump sum of 1,000.00, once donors reach 3.
  Not triggered: the donor count is 2, which is 1 short.

Public gifts     530.00
Sponsors' bills  280.00
Total raised     810.00

One more public donation of 100.00 from a new donor on 2026-12-01 would add 1,200.00, for a total of 2,010.00:
  The donation    +100.00
  Acme            +100.00
  Birch         +1,000.00  is triggered
