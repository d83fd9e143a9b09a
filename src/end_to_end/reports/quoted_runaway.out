Hatfield owes 0.00
  Promised 100% of gifts from the public and McCoy, Inc., with no cap.
  Left unbilled, as part of a runaway named below.

McCoy, Inc. owes 0.00
  Promised 100% of gifts from Hatfield, with no cap.
  Left unbilled, as part of a runaway named below.

Cedar owes 500.00
  Promised 50% of gifts from everyone else, up to 2,000.00.
  It matches 1,000.00 from the public and 0.00 from other sponsors.
  50% of 1,000.00 is 500.00.

Runaway: Hatfield and McCoy, Inc.
  These uncapped pledges would drive each other up forever, so they're unbilled.

Public gifts     1,000.00
Sponsors' bills    500.00
Total raised     1,500.00

One more public donation of 100.00 would add 150.00, for a total of 1,650.00:
  The donation  +100.00
  Cedar          +50.00
