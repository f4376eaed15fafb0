#!/bin/sh
# Planning must be quick when many jobs use a view that has many clashes. Each run here takes a
# second or two, and going through the view's clashes for each job would take minutes.
set -eu

expect_same() {
  [ "$2" = "$3" ] || { echo "$1: expected '$3', but got '$2'"; exit 1; }
}

# Plans a file, and checks the numbers of clashes and batches, and the last line.
expect_plan() {
  timeout 30 "$PROGRAM" plan "$1" > out || { echo "$1: failed or timed out, with code $?"; exit 1; }
  expect_same "the clashes of $1" "$(grep -c '^clash' out)" "$2"
  expect_same "the batches of $1" "$(grep -c '^batch' out)" "$3"
  expect_same "the last job of $1" "$(tail -n 1 out)" "  $4"
}

# Each of 200,000 times is written by one job, and then 200,000 jobs read the whole array.
awk 'BEGIN {
  print "array gains start=0 element=8 time=200000 antenna=64"
  for (t = 0; t < 200000; t++) print "slice g" t " of=gains time=" t "\njob solve" t " writes=g" t
  for (t = 0; t < 200000; t++) print "job apply" t " reads=gains"
}' > writers_first
expect_plan writers_first 200000 2 "apply199999 (reads gains after solve0 writes g0)"

awk 'BEGIN {
  print "array gains start=0 element=8 time=200000 antenna=64"
  for (t = 0; t < 200000; t++) {
    print "slice g" t " of=gains time=" t "\njob solve" t " writes=g" t
    print "job apply" t " reads=gains"
  }
}' > by_turns
expect_plan by_turns 200000 400000 "apply199999 (reads gains after solve199999 writes g199999)"
