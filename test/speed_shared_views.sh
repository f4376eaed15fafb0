#!/bin/sh
# Planning must be quick when many jobs use one view, even if it has many clashes. Each run here
# takes a second or two, and going through the view's clashes for each job would take minutes.
. "$(dirname "$0")/helpers.sh"

# Each of 200,000 times is written by one job, and then 200,000 jobs read the whole array.
awk 'BEGIN {
  print "array gains start=0 element=8 time=200000 antenna=64"
  for (t = 0; t < 200000; t++) print "slice g" t " of=gains time=" t "\njob solve" t " writes=g" t
  for (t = 0; t < 200000; t++) print "job apply" t " reads=gains"
}' > writers_first
plan writers_first
expect_clashes 200000
expect_batches 2
expect_last_job "apply199999 (reads gains after solve0 writes g0)"

# The same writers and readers take turns.
awk 'BEGIN {
  print "array gains start=0 element=8 time=200000 antenna=64"
  for (t = 0; t < 200000; t++) {
    print "slice g" t " of=gains time=" t "\njob solve" t " writes=g" t
    print "job apply" t " reads=gains"
  }
}' > by_turns
plan by_turns
expect_clashes 200000
expect_batches 400000
expect_last_job "apply199999 (reads gains after solve199999 writes g199999)"

# A million jobs take turns with 64 antennas.
awk 'BEGIN {
  for (a = 0; a < 64; a++) print "view a" a " start=" a * 8 " time=500000*2097152 channel=4096*512 byte=8*1"
  for (j = 0; j < 1000000; j++) print "job j" j " writes=a" j % 64
}' > antennas
plan antennas
expect_clashes 64
expect_batches 15625
expect_last_job "j999999 (writes a63 after j999935 writes a63)"
