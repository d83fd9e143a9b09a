Hatfield owes 0.00
  Promised 100% of gifts from everyone else, dated 2026-12-01 to 2026-12-02, with no cap.
  It leaves out 100.00 outside its dates.
  It matches 0.00 from the public and 0.00 from other sponsors.
  100% of 0.00 is 0.00.

McCoy owes 0.00
  Promised 100% of gifts from Hatfield, with no cap.
  It matches 0.00 from Hatfield.
  100% of 0.00 is 0.00.

Public gifts     100.00
Sponsors' bills    0.00
Total raised     100.00

One more public donation of 100.00 from a new donor on 2026-12-02 would add 100.00, for a total of 200.00:
  The donation  +100.00
  Hatfield        +0.00  runs away, and is left unbilled
  McCoy           +0.00  runs away, and is left unbilled
