Acme owes 1,250.00
  Promised 100% of gifts from the public, up to 1,250.00, in steps of 500.00.
  It matches 1,100.00 from the public.
  100% of 1,100.00 is 1,100.00.
  Rounding up in steps of 500.00 stops at the cap, and adds 150.00.

Birch owes 1,500.00
  Promised 100% of gifts from the public, up to 1,500.00, in steps of 500.00.
  It matches 1,100.00 from the public.
  100% of 1,100.00 is 1,100.00.
  Rounding up in steps of 500.00 adds 400.00.

Cedar owes 1,050.00
  Promised 100% of gifts from the public, up to 1,050.00, in steps of 500.00.
  It matches 1,100.00 from the public.
  100% of 1,100.00 is 1,100.00, so the cap applies.

Public gifts     1,100.00
Sponsors' bills  3,800.00
Total raised     4,900.00

One more public donation of 100.00 would add 100.00, for a total of 5,000.00:
  The donation  +100.00
