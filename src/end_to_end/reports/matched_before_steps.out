Acme owes 750.00
  Promised 50% of gifts from everyone else, up to 5,000.00, in steps of 250.00.
  It matches 1,000.00 from the public and 428.5714... from other sponsors.
  50% of 1,428.5714... is 714.2857..., rounded down to the cent.
  Rounding up in steps of 250.00 adds 35.72.

Birch owes 428.57
  Promised 25% of gifts from everyone else, with no cap.
  It matches 1,000.00 from the public and 714.2857... from other sponsors.
  25% of 1,714.2857... is 428.5714..., rounded down to the cent.

Public gifts     1,000.00
Sponsors' bills  1,178.57
Total raised     2,178.57

One more public donation of 100.00 would add 392.85, for a total of 2,571.42:
  The donation  +100.00
  Acme          +250.00
  Birch          +42.85
