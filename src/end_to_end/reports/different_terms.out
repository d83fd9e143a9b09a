Acme owes 383.33
  Promised 50% of gifts from everyone else, first 100.00 per donor, with no cap.
  It leaves out 1,300.00 over its limit per donor.
  It matches 250.00 from the public and 516.6666... from other sponsors.
  50% of 766.6666... is 383.3333..., rounded down to the cent.

Birch owes 516.66
  Promised 50% of gifts from everyone else, dated 2026-12-01 to 2026-12-01, up to 900.00.
  It leaves out 900.00 outside its dates.
  It matches 650.00 from the public and 383.3333... from other sponsors.
  50% of 1,033.3333... is 516.6666..., rounded down to the cent.

Cedar owes 0.00
  Promised a lump sum of 300.00, once the total reaches 2,450.00.
  Not triggered: without this pledge the total is 2,449.99, which is 0.01 short.

Public gifts     1,550.00
Sponsors' bills    899.99
Total raised     2,449.99

One more public donation of 400.00 from a new donor on 2026-12-01 would add 1,475.01, for a total of 3,925.00:
  The donation  +400.00
  Acme          +391.67
  Birch         +383.34  reaches its cap
  Cedar         +300.00  is triggered
