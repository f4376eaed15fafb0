#!/bin/sh
# However arrays are sliced into indexes and unbroken ranges, the time to find their clashes must
# follow the sizes of the input and the output. Each plan here is drawn from a seed, and takes a
# second or two.
. "$(dirname "$0")/helpers.sh"

# Takes 200,000 pieces from some arrays, by splitting a part along a drawn axis again and again. Each
# piece has a job, which writes it or reads it. Other jobs read 100,000 overlapping windows of a
# plane that no piece is in. Then one last job writes each array whole.
draw() {
  awk -v seed="$1" '
    function below(n) { seed = seed * 48271 % 2147483647; return seed % n }
    function add(picks, verb) { slices[count] = "of=a" array picks; verbs[count++] = verb }

    # The part runs from low[d] up to high[d], and is at least as long as its share on every axis.
    function divide(share,   d, first, at, was, picks) {
      if (share == 1) {
        picks = " plane=" 2 * below(2)
        for (d = 0; d < axes; d++) picks = picks " x" d "=" low[d] ":" high[d]
        return add(picks, below(4) ? "writes" : "reads")
      }

      d = below(100) < bias ? favorite : below(axes)
      first = 1 + below(share - 1)
      at = low[d] + first + below(high[d] - low[d] - share + 1)
      was = high[d]; high[d] = at; divide(first); high[d] = was
      was = low[d]; low[d] = at; divide(share - first); low[d] = was
    }

    BEGIN {
      arrays = 1 + below(2) * 3; axes = 1 + below(3); plane = below(axes + 1)
      favorite = below(axes); bias = 45 * below(3); stride = below(2) ? 1 : 123457; count = 0
      for (array = 0; array < arrays; array++) {
        printf "array a%d start=%d00000000000000000 element=1", array, 3 * array
        for (d = 0; d <= axes; d++) {
          if (d == plane) printf " plane=3"
          if (d < axes) { printf " x%d=400000", d; low[d] = 0; high[d] = 400000 }
        }

        print ""
        divide(200000 / arrays)
        for (w = 0; w < 100000 / arrays; w++)
          add(" plane=1 x" below(axes) "=" below(200000) ":" 200000 + below(200000), "reads")
      }

      for (j = 0; j < count; j++) {
        s = j * stride % count
        print "slice s" s " " slices[s] "\njob j" s " " verbs[s] "=s" s
      }

      for (array = 0; array < arrays; array++) print "job clear" array " writes=a" array
    }'
}

# The only clashes are between each slice and its whole array.
for seed in 1 2 3 4 5 6 7 8; do
  draw "${seed}234567" > "seed_$seed"
  plan "seed_$seed"
  expect_clashes 300000
  expect_batches 2
  rm "seed_$seed"
done
