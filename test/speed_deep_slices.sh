#!/bin/sh
# A long chain of slices of slices must be quick to read, to plan and to compare. Each run here
# takes a second or two.
. "$(dirname "$0")/helpers.sh"

# Each of 400,000 slices is taken from the one before.
awk 'BEGIN {
  print "array s0 start=0 element=8 time=500000 channel=4096 antenna=64"
  for (s = 1; s <= 400000; s++) print "slice s" s " of=s" s - 1 " time=1:"
  print "job fill writes=s400000\njob sum reads=s0"
}' > chain
plan --work-limit 0 chain
expect_same "the chain's end" "$(sed -n '1s/.*; //p' out)" \
  "they share s0[time=400000:500000, channel=0:4096, antenna=0:64]"

# Every pair of such a chain is skipped. Walking up it for each of them would take hours.
head -n 20000 chain > short_chain
expect_exit 0 compare --work-limit 0 short_chain
expect_same "the chain's pairs" "$(cat out)" ""
