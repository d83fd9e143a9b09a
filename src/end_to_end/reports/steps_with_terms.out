Acme owes 287.50
  Promised 100% of gifts from the public, dated 2026-12-01 to 2026-12-02, first 250.00 per donor, with no cap, in steps of 12.50.
  It leaves out 75.00 outside its dates and 150.00 over its limit per donor.
  It matches 280.10 from the public.
  100% of 280.10 is 280.10.
  Rounding up in steps of 12.50 adds 7.40.

Birch owes 0.00
  Promised 10% of gifts from the public, with no cap, in steps of 1,000.00, once donors reach 4.
  Not triggered: the donor count is 3, which is 1 short.

Public gifts     505.10
Sponsors' bills  287.50
Total raised     792.60

One more public donation of 20.00 from a new donor on 2026-12-02 would add 1,045.00, for a total of 1,837.60:
  The donation     +20.00
  Acme             +25.00
  Birch         +1,000.00  is triggered
