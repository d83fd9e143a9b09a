First Friends owes 60.00
  Promised a lump sum of 60.00, once donors reach 2.
  Triggered: the donor count is 2.

Acme owes 2,120.00
  Promised 200% of gifts from the public and First Friends, dated 2028-02-28 to 2028-02-29, first 1,000.00 per donor, with no cap, once public giving reaches 1,300.00.
  Triggered: public giving got to 1,300.00 without this pledge.
  It leaves out 49.50 outside its dates and 250.50 over its limit per donor.
  It matches 1,000.00 from the public and 60.00 from First Friends.
  200% of 1,060.00 is 2,120.00.

Public gifts     1,300.00
Sponsors' bills  2,180.00
Total raised     3,480.00

One more public donation of 100.00 from a new donor on 2028-03-01 would add 100.00, for a total of 3,580.00:
  The donation  +100.00
