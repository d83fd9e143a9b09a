Acme owes 600.00
  Promised 100% of gifts from the public, dated 2026-12-01 to 2026-12-02, first 250.00 per donor, up to 5,000.00.
  It leaves out 40.00 with no donor or date, 500.00 outside its dates and 150.00 over its limit per donor.
  It matches 600.00 from the public.
  100% of 600.00 is 600.00.

Birch owes 0.00
  Promised a lump sum of 1,000.00, once donors reach 5.
  Not triggered: the donor count is 4, which is 1 short.

Public gifts     1,290.00
Sponsors' bills    600.00
Total raised     1,890.00

One more public donation of 100.00 from a new donor on 2026-12-02 would add 1,200.00, for a total of 3,090.00:
  The donation    +100.00
  Acme            +100.00
  Birch         +1,000.00  is triggered
