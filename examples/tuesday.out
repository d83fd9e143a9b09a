Acme Tools owes 470.00
  Promised 100% of gifts from everyone else, dated 2026-12-01 to 2026-12-01, first 250.00 per donor, up to 5,000.00.
  It leaves out 40.00 with no donor or date, 300.00 outside its dates and 1,000.50 over its limit per donor.
  It matches 470.00 from the public and 0.00 from other sponsors.
  100% of 470.00 is 470.00.

Birch Trust owes 0.00
  Promised a lump sum of 1,000.00, once donors reach 4.
  Not triggered: the donor count is 3, which is 1 short.

Public gifts     1,810.50
Sponsors' bills    470.00
Total raised     2,280.50

One more public donation of 100.00 from a new donor on 2026-12-01 would add 2,200.00, for a total of 4,480.50:
  The donation    +100.00
  Acme Tools    +1,100.00
  Birch Trust   +1,000.00  is triggered
