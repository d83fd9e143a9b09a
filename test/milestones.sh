#!/bin/sh
# Each goal that's met has the campaign solved again, so that has to be quick even when many
# different rates make the exact fractions thousands of digits long.
set -eu

# Prints a campaign's report, unless that takes more than this many seconds of processor time.
settle_within() {
  seconds=$1
  shift
  (ulimit -t "$seconds" && exec "$PROGRAM" "$@") || { echo "$*: no report in $seconds s" >&2; exit 1; }
}

{
  echo 'public: 100,000'
  for i in $(seq 1000); do echo "S$i: match 0.0$((1000 + 7919 * i % 9000))% of others"; done
  for j in $(seq 50); do echo "L$j: give 1,000 once total reaches $((219000 + 2200 * j))"; done
} > milestones
settle_within 45 milestones > out
grep -q '^Total raised  *333,313.51$' out || { echo "wrong total: $(grep ^Total out)"; exit 1; }

# Draws rates from the seed $1, for 1,000 matches that go on with the words $2. Then come twenty
# pledges of $3, whose goals are met in turn, starting from the total without them.
expect_quick_milestones() {
  awk -v state="$1" -v rest="$2" 'BEGIN {
    print "public: 100,000"
    for (i = 1; i <= 1000; i++) {
      state = state * 16807 % 2147483647
      printf "S%d: match %d/%d of %s\n", i, 1000 + state % 9000, 10000000 + state % 999983, rest
    }
  }' > "drawn$1"
  settle_within 30 "drawn$1" > out
  start=$(sed -n 's/^Total raised *\(.*\)\...$/\1/p' out | tr -d ,)
  for j in $(seq 0 19); do echo "L$j: $3 once total reaches $((start + 2000 * j))"; done >> "drawn$1"
  settle_within 30 "drawn$1" > out

  # Every goal is met, so the bills are those of the same pledges with no goals.
  sed 's/ once .*//' "drawn$1" > plain
  settle_within 30 plain > plain_out
  [ "$(grep ' owes ' out)" = "$(grep ' owes ' plain_out)" ] || { echo "drawn$1: wrong bills"; exit 1; }
}

expect_quick_milestones 1 'others, in steps of 0.05' 'give 1,000'
expect_quick_milestones 2 'others up to 5,000' 'give 1,000'
expect_quick_milestones 3 'others' 'match 0.7% of others'
