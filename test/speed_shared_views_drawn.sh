#!/bin/sh
# The time to put jobs in batches must follow the sizes of the input and the output, however the
# jobs are spread over the views. Each plan here is drawn from a seed, and takes a second or two.
. "$(dirname "$0")/helpers.sh"

# A few wide views each cover all of 100,000 pieces. Each piece has a job, and 400,000 more jobs use
# the wide views. The seed draws who writes, the kinds of view, and the orders of views and jobs.
draw() {
  awk -v seed="$1" '
    function below(n) { seed = seed * 48271 % 2147483647; return seed % n }
    function declare_wide(  w) {
      for (w = 0; w < wide; w++)
        print below(2) ? "slice w" w " of=all" : "view w" w " start=0 byte=" 8 * pieces "*1"
    }
    function use_piece(p) { print "job piece" p (pieces_write ? " writes=p" : " reads=p") p }
    function use_wide(j) { print "job wide" j (wide_write ? " writes=w" : " reads=w") j % wide }
    BEGIN {
      pieces = 100000; wide = 1 + below(3); is_wide_first = below(2); order = below(3)
      writers = below(3); pieces_write = writers != 0; wide_write = writers != 1

      print "array all start=0 element=8 time=" pieces
      if (is_wide_first) declare_wide()
      for (p = 0; p < pieces; p++) print "slice p" p " of=all time=" p
      if (!is_wide_first) declare_wide()

      if (order == 0) for (p = 0; p < pieces; p++) use_piece(p)
      for (j = 0; j < 4 * pieces; j++) {
        if (order == 1 && j % 4 == 0) use_piece(j / 4 * 12347 % pieces)
        use_wide(j)
      }
      if (order == 2) for (p = 0; p < pieces; p++) use_piece(p)

      print pieces * wide + wide_write * wide * (wide + 1) / 2 > "clash_count"
    }'
}

for seed in 101 202 303 404 505 606 707 808; do
  draw "$seed" > "seed_$seed"
  plan "seed_$seed"
  expect_clashes "$(cat clash_count)"
  expect_jobs 500000
  rm "seed_$seed"
done
