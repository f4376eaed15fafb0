#!/bin/sh
# Planning 400,000 jobs must be quick at any batch size. Each run here takes under a second, and
# trying one full batch after another would take minutes.
. "$(dirname "$0")/helpers.sh"

seconds=20

# expect_plan FILE BATCH_SIZE BATCHES LAST_JOB
expect_plan() {
  plan --batch-size "$2" "$1"
  expect_jobs 400000
  expect_batches "$3"
  expect_last_job "$4"
}

# Every job could run in batch 1.
awk 'BEGIN { for (j = 0; j < 400000; j++) print "job j" j }' > free
expect_plan free 1 400000 "j399999 (batch 399999 is full)"
expect_plan free 32 12500 "j399999 (batch 12499 is full)"
expect_plan free 399999 2 "j399999 (batch 1 is full)"
expect_plan free 400000 1 "j399999"

# A chain of writers takes 200,000 batches, and then each reader starts from a different one of them.
awk 'BEGIN {
  print "view turn start=200000"
  for (j = 0; j < 200000; j++) print "view v" j " start=" j "\njob w" j " writes=turn,v" j
  for (j = 0; j < 200000; j++) print "job r" j " reads=v" j * 123457 % 200000
}' > scattered
expect_plan scattered 1 400000 "r199999 (batch 399999 is full)"
