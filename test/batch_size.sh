#!/bin/sh
# Planning 400,000 jobs must be quick at any batch size. Each run here takes under a second, and
# trying one full batch after another would take minutes.
set -eu

expect_same() {
  [ "$2" = "$3" ] || { echo "$1: expected '$3', but got '$2'"; exit 1; }
}

# Plans a file at a batch size, and checks the number of batches and the last line.
expect_plan() {
  timeout 20 "$PROGRAM" plan --batch-size "$2" "$1" > out ||
    { echo "$1 at size $2: failed or timed out, with code $?"; exit 1; }
  expect_same "the jobs of $1 at size $2" "$(grep -c '^  ' out)" 400000
  expect_same "the batches of $1 at size $2" "$(grep -c '^batch' out)" "$3"
  expect_same "the last job of $1 at size $2" "$(tail -n 1 out)" "  $4"
}

# Every job could run in batch 1.
awk 'BEGIN { for (j = 0; j < 400000; j++) print "job j" j }' > free
expect_plan free 1 400000 "j399999 (batch 399999 is full)"
expect_plan free 32 12500 "j399999 (batch 12499 is full)"
expect_plan free 399999 2 "j399999 (batch 1 is full)"
expect_plan free 400000 1 "j399999"

# A chain of writers takes 200,000 batches, and then each reader starts from a different one of them.
awk 'BEGIN {
  print "view turn start=200000"
  for (j = 0; j < 200000; j++) print "view v" j " start=" j "\njob w" j " writes=turn,v" j
  for (j = 0; j < 200000; j++) print "job r" j " reads=v" j * 123457 % 200000
}' > scattered
expect_plan scattered 1 400000 "r199999 (batch 399999 is full)"
