Acme owes 200.00
  Promised 50% of gifts from the public, first 250.00 per donor, up to 1,000.00, in steps of 100.00, once the total reaches 1,000.00.
  Triggered: the total got to 1,420.00 without this pledge.
  It leaves out 1,000.00 with no donor or date and 150.00 over its limit per donor.
  It matches 270.00 from the public.
  50% of 270.00 is 135.00.
  Rounding up in steps of 100.00 adds 65.00.

Birch owes 1,200.00
  Promised a lump sum of 1,200.00, once donors reach 2.
  Triggered: the donor count is 2.

Cedar owes 120.00
  Promised 10% of gifts from Birch, with no cap.
  It matches 1,200.00 from Birch.
  10% of 1,200.00 is 120.00.

Dana owes 49.00
  Promised 1/3 of gifts from Acme, up to 50.00, in steps of 7.00.
  It matches 135.00 from Acme.
  1/3 of 135.00 is 45.00.
  Rounding up in steps of 7.00 adds 4.00.

Public gifts     1,420.00
Sponsors' bills  1,569.00
Total raised     2,989.00

One more public donation of 100.00 from a new donor on 2026-12-02 would add 101.00, for a total of 3,090.00:
  The donation  +100.00
  Dana            +1.00  reaches its cap
