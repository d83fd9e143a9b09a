Acme Tools owes 10,000.00
  Promised 50% of gifts from everyone else, up to 10,000.00.
  It matches 12,000.00 from the public and 20,272.7272... from other sponsors.
  50% of 32,272.7272... is 16,136.3636..., so the cap applies.

Birch Trust owes 8,454.54
  Promised 25% of gifts from everyone else, with no cap.
  It matches 12,000.00 from the public and 21,818.1818... from other sponsors.
  25% of 33,818.1818... is 8,454.5454..., rounded down to the cent.

Cedar Bank owes 6,818.18
  Promised 1/3 of gifts from the public and Birch Trust, up to 8,000.00.
  It matches 12,000.00 from the public and 8,454.5454... from Birch Trust.
  1/3 of 20,454.5454... is 6,818.1818..., rounded down to the cent.

Dana Wu owes 5,000.00
  Promised a lump sum of 5,000.00, once the total passes 30,000.00.
  Triggered: the total got to 35,454.53 without this pledge.

Elm Fund owes 0.00
  Promised a lump sum of 10,000.00, once the total reaches 42,500.00.
  Not triggered: without this pledge the total is 42,272.72, which is 227.28 short.

Public gifts     12,000.00
Sponsors' bills  30,272.72
Total raised     42,272.72

One more public donation of 100.00 would add 181.81, for a total of 42,454.53:
  The donation  +100.00
  Birch Trust    +36.36
  Cedar Bank     +45.45
