#!/bin/sh
# Planning views that lie in separate ranges must take time in step with their number. Each run here
# takes about a second, and looking at every pair would take from one to several minutes.
set -eu

expect_same() {
  [ "$2" = "$3" ] || { echo "$1: expected '$3', but got '$2'"; exit 1; }
}

plan() {
  timeout 30 "$PROGRAM" plan "$1" > out || { echo "$1: failed or timed out, with code $?"; exit 1; }
}

# Each of 400,000 times has a view and a job of its own.
awk 'BEGIN {
  for (t = 0; t < 400000; t++) {
    printf "view t%d start=%.0f channel=4096*512 antenna=64*8 byte=8*1\n", t, t * 2097152
    print "job j" t " writes=t" t
  }
}' > times
plan times
expect_same "the times' headings" "$(grep -v '^  ' out)" "batch 1"
expect_same "the times' jobs" "$(grep -c '^  ' out)" 400000
