Acme owes 650.00
  Promised 50% of gifts from the public, up to 650.00, in steps of 100.00.
  It matches 1,234.00 from the public.
  50% of 1,234.00 is 617.00.
  Rounding up in steps of 100.00 stops at the cap, and adds 33.00.

Public gifts     1,234.00
Sponsors' bills    650.00
Total raised     1,884.00

One more public donation of 100.00 would add 100.00, for a total of 1,984.00:
  The donation  +100.00
