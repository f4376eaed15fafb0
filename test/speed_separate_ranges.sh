#!/bin/sh
# Planning views that lie in separate ranges must take time in step with their number. Each run here
# takes about a second, and looking at every pair would take from one to several minutes.
. "$(dirname "$0")/helpers.sh"

# Each of 400,000 times has a view and a job of its own.
awk 'BEGIN {
  for (t = 0; t < 400000; t++) {
    printf "view t%d start=%.0f channel=4096*512 antenna=64*8 byte=8*1\n", t, t * 2097152
    print "job j" t " writes=t" t
  }
}' > times
plan times
expect_one_batch_of 400000

# Views of 8 bytes are declared a given stride apart. One job writes each, and a last job
# reads them all. If there's a shape, each comes with a view of that shape that no job uses.
plan_layout() {
  awk -v stride="$2" -v shape="$3" 'BEGIN {
    print "view all start=0 byte=3200000*1"
    for (v = 0; v < 400000; v++) {
      print "view v" v " start=" v * stride % 400000 * 8 " byte=8*1"
      if (shape != "") print "view unused" v " start=0 " shape
      print "job j" v " writes=v" v
    }
    print "job sum reads=all"
  }' > "$1"
  plan "$1"
  expect_clashes 400000
  expect_same "the last clash" "$(sed -n '400000s/.* and //p' out)" "v399999[byte=0]"
  expect_same "the last batch" "$(tail -n 2 out | head -n 1)" "batch 2"
}
plan_layout forward 1 ""
plan_layout backward 399999 ""
plan_layout scattered 123457 ""
plan_layout beside_unused_views 1 "byte=3200000*1"
