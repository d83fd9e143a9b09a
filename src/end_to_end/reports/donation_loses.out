Acme owes 950.00
  Promised 100% of gifts from everyone else, with no cap.
  It matches 950.00 from the public and 0.00 from other sponsors.
  100% of 950.00 is 950.00.

Birch owes 0.00
  Promised 100% of gifts from everyone else, with no cap, once the total reaches 2,000.00.
  Not triggered: without this pledge the total is 1,900.00, which is 100.00 short.

Cedar owes 0.00
  Promised a lump sum of 25.00, once public giving passes 950.00.
  Not triggered: without this pledge public giving is 950.00, which is 0.01 short.

Public gifts       950.00
Sponsors' bills    950.00
Total raised     1,900.00

One more public donation of 50.00 would lose 875.00, for a total of 1,025.00:
  The donation   +50.00
  Acme          -950.00  runs away, and is left unbilled
  Birch           +0.00  runs away, and is left unbilled
  Cedar          +25.00  is triggered
