Acme owes 700.00
  Promised 50% of gifts from the public, with no cap, in steps of 100.00.
  It matches 1,234.00 from the public.
  50% of 1,234.00 is 617.00.
  Rounding up in steps of 100.00 adds 83.00.

Public gifts     1,234.00
Sponsors' bills    700.00
Total raised     1,934.00

One more public donation of 100.00 would add 100.00, for a total of 2,034.00:
  The donation  +100.00
