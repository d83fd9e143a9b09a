#!/bin/sh
# Each goal that's met has the campaign solved again, so that has to be quick even when many
# different rates make the exact fractions thousands of digits long.
set -eu

# Prints a campaign's report, unless that takes more than this many seconds of processor time.
settle_within() {
  seconds=$1
  shift
  (ulimit -t "$seconds" && exec "$PROGRAM" "$@") || { echo "$*: no report in $seconds s" >&2; exit 1; }
}

{
  echo 'public: 100,000'
  for i in $(seq 1000); do echo "S$i: match 0.0$((1000 + 7919 * i % 9000))% of others"; done
  for j in $(seq 50); do echo "L$j: give 1,000 once total reaches $((219000 + 2200 * j))"; done
} > milestones
settle_within 45 milestones > out
grep -q '^Total raised  *333,313.51$' out || { echo "wrong total: $(grep ^Total out)"; exit 1; }
