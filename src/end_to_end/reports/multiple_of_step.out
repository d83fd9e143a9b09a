Acme owes 100.00
  Promised 1/3 of gifts from the public, with no cap, in steps of 100.00.
  It matches 300.01 from the public.
  1/3 of 300.01 is 100.0033..., rounded down to the cent.

Birch owes 0.00
  Promised 100% of gifts from Cedar, with no cap, in steps of 50.00.
  It matches 0.00 from Cedar.
  100% of 0.00 is 0.00.

Cedar owes 0.00
  Promised a lump sum of 500.00, once public giving reaches 9,000.00.
  Not triggered: without this pledge public giving is 300.01, which is 8,699.99 short.

Public gifts     300.01
Sponsors' bills  100.00
Total raised     400.01

One more public donation of 100.00 would add 200.00, for a total of 600.01:
  The donation  +100.00
  Acme          +100.00
