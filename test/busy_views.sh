#!/bin/sh
# Planning must be quick when many jobs use a view that has many clashes. Each run here takes a
# second or two, and going through the view's clashes for each job would take minutes.
. "$(dirname "$0")/helpers.sh"

# Each of 200,000 times is written by one job, and then 200,000 jobs read the whole array.
awk 'BEGIN {
  print "array gains start=0 element=8 time=200000 antenna=64"
  for (t = 0; t < 200000; t++) print "slice g" t " of=gains time=" t "\njob solve" t " writes=g" t
  for (t = 0; t < 200000; t++) print "job apply" t " reads=gains"
}' > writers_first
plan writers_first
expect_clashes 200000
expect_batches 2
expect_last_job "apply199999 (reads gains after solve0 writes g0)"

awk 'BEGIN {
  print "array gains start=0 element=8 time=200000 antenna=64"
  for (t = 0; t < 200000; t++) {
    print "slice g" t " of=gains time=" t "\njob solve" t " writes=g" t
    print "job apply" t " reads=gains"
  }
}' > by_turns
plan by_turns
expect_clashes 200000
expect_batches 400000
expect_last_job "apply199999 (reads gains after solve199999 writes g199999)"
