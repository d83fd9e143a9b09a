Acme owes 360.00
  Promised 100% of gifts from the public, first 250.00 per donor, with no cap.
  It leaves out 100.00 over its limit per donor.
  It matches 360.00 from the public.
  100% of 360.00 is 360.00.

Birch owes 0.00
  Promised a lump sum of 500.00, once donors reach 5.
  Not triggered: the donor count is 4, which is 1 short.

Public gifts     460.00
Sponsors' bills  360.00
Total raised     820.00

One more public donation of 100.00 from a new donor on 2026-12-02 would add 700.00, for a total of 1,520.00:
  The donation  +100.00
  Acme          +100.00
  Birch         +500.00  is triggered
