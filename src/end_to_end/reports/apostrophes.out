Joe’s Diner owes 290.00
  Promised 100% of gifts from the public, first 250.00 per donor, with no cap.
  It leaves out 265.00 over its limit per donor.
  It matches 290.00 from the public.
  100% of 290.00 is 290.00.

Birch owes 145.00
  Promised 50% of gifts from Joe’s Diner, with no cap.
  It matches 290.00 from Joe’s Diner.
  50% of 290.00 is 145.00.

Cedar owes 0.00
  Promised a lump sum of 1,000.00, once donors reach 3.
  Not triggered: the donor count is 2, which is 1 short.

Public gifts     555.00
Sponsors' bills  435.00
Total raised     990.00

One more public donation of 100.00 from a new donor on 2026-12-01 would add 1,250.00, for a total of 2,240.00:
  The donation    +100.00
  Joe’s Diner     +100.00
  Birch            +50.00
  Cedar         +1,000.00  is triggered
