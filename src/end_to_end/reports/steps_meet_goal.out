Acme owes 400.00
  Promised 1/3 of gifts from the public, with no cap, in steps of 100.00, once public giving reaches 500.00.
  Triggered: public giving got to 1,000.00 without this pledge.
  It matches 1,000.00 from the public.
  1/3 of 1,000.00 is 333.3333..., rounded down to the cent.
  Rounding up in steps of 100.00 adds 66.67.

Birch owes 200.00
  Promised a lump sum of 200.00, once the total reaches 1,400.00.
  Triggered: the total got to 1,400.00 without this pledge.

Cedar owes 0.00
  Promised a lump sum of 50.00, once the total passes 1,600.00.
  Not triggered: without this pledge the total is 1,600.00, which is 0.01 short.

Public gifts     1,000.00
Sponsors' bills    600.00
Total raised     1,600.00

One more public donation of 100.00 would add 150.00, for a total of 1,750.00:
  The donation  +100.00
  Cedar          +50.00  is triggered
