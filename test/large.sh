#!/bin/sh
# Settles campaigns far larger than a charity's, whose totals can be worked out by hand.
set -eu

expect_total() {
  total=$1
  shift
  "$PROGRAM" campaign "$@" > out
  grep -q "^Total raised  *$total\$" out || { echo "expected $total, but got: $(grep ^Total out)"; exit 1; }
}

expect_runaways() {
  count=$(grep -c '^Runaway: ' out || true)
  [ "$count" = "$1" ] || { echo "expected $1 runaways, but got $count"; exit 1; }
}

# Each of 5,000 sponsors ends up giving 1/10,000 of the total, which doubles the public's gift.
echo 'public: 10,000' > campaign
for i in $(seq 5000); do echo "S$i: match 1/9999 of others up to 50"; done >> campaign
expect_total 20,000.00

# The same gifts of 2 are each rounded up to 3, and nobody matches that.
echo 'public: 10,000' > campaign
for i in $(seq 5000); do echo "S$i: match 1/9999 of others up to 50, in steps of 1.50"; done >> campaign
expect_total 25,000.00

# Each goal is only met once the one before it has been paid.
echo 'public: 1' > campaign
for i in $(seq 1000); do echo "S$i: give 1 once total reaches $i"; done >> campaign
expect_total 1,001.00

# The same goals are only met by rounding up, which stops at each cap.
echo 'public: 1' > campaign
for i in $(seq 1000); do
  echo "S$i: match 1% of public up to 1, in steps of 5 once total reaches $i"
done >> campaign
expect_total 1,001.00

# Each sponsor is only found to be below their cap once the one before them has been.
echo 'S0: give 2' > campaign
for i in $(seq 500); do echo "S$i: match 100% of S$((i - 1)) up to 9"; done >> campaign
expect_total 1,002.00

# Everyone runs away together.
echo 'public: 3' > campaign
for i in $(seq 2000); do echo "S$i: match 1/1999 of others"; done >> campaign
expect_total 3.00
expect_runaways 1

# Each pair runs away by itself, so there are 500 runaways to check.
echo 'public: 3' > campaign
for i in $(seq 500); do
  echo "A$i: match 200% of public + B$i"
  echo "B$i: match 50% of A$i"
done >> campaign
expect_total 3.00
expect_runaways 500

# Each pair runs away at a goal of its own, and a lump sum meets the first 300 of those.
printf 'public: 3\nLump: give 997\n' > campaign
for i in $(seq 500); do
  echo "A$i: match 100% of Lump + B$i once total reaches $((700 + i))"
  echo "B$i: match 100% of A$i"
done >> campaign
expect_total 1,000.00
expect_runaways 300

# A ring of 1,000 feeds back exactly what it takes in, so it runs away. A bit less settles.
ring() {
  echo 'public: 1'
  echo "S0: match $1 of public + S999"
  for i in $(seq 999); do echo "S$i: match 100% of S$((i - 1))"; done
}

ring 100% > campaign
expect_total 1.00
expect_runaways 1
ring 99.9% > campaign
expect_total 999,001.00
expect_runaways 0

# Writes a list of 200,000 gifts of 10, from this many donors. The first half are a day earlier.
list() {
  awk -v donors="$1" 'BEGIN {
    print "date,donor,amount"
    for (i = 0; i < 200000; i++) {
      printf "2026-12-0%d,\"Donor, %d\",10\n", 1 + (i >= 100000), i % donors
    }
  }'
}

# Sponsor i matches the first i cents from each donor on the second day, which is 12.75 a donor.
for i in $(seq 50); do
  printf 'S%d: match 100%% of public, dated 2026-12-02 to 2026-12-02, ' "$i"
  printf 'first 0.%02d per donor once donors reach 1\n' "$i"
done > campaign
list 200000 > gifts.csv
expect_total 3,275,000.00 --gifts gifts.csv
list 1 > gifts.csv
expect_total 2,000,012.75 --gifts gifts.csv
