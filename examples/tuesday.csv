date,donor,amount
2026-11-30,Bo Chan,300
2026-12-01,Ann Lee,200
2026-12-01,"Wu, Dana","1,250.50"
2026-12-01,Ann Lee,20
