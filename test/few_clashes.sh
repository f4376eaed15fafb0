#!/bin/sh
# Planning must be quick when views' ranges meet, but no job waits for another. Each run here takes
# a second or two, and looking at every pair would take from minutes to hours.
set -eu

# Plans standard input, whose 400,000 jobs have to make one batch with no clashes.
expect_one_batch() {
  cat > in
  timeout 30 "$PROGRAM" plan in > out || { echo "$1: failed or timed out, with code $?"; exit 1; }
  got="$(grep -v '^  ' out), $(grep -c '^  ' out) jobs"
  [ "$got" = "batch 1, 400000 jobs" ] || { echo "$1: expected one batch, but got '$got'"; exit 1; }
}

awk 'BEGIN {
  print "array vis start=0 element=8 time=1000 channel=400000"
  for (c = 0; c < 400000; c++) print "slice c" c " of=vis channel=" c "\njob j" c " writes=c" c
}' | expect_one_batch "writing each channel"

for verb in writes reads; do
  awk -v verb="$verb" 'BEGIN {
    print "array vis start=0 element=8 time=1000 channel=6250 antenna=64"
    for (s = 0; s < 400000; s++) {
      print "slice s" s " of=vis channel=" int(s / 64) " antenna=" s % 64
      print "job j" s " " verb "=s" s
    }
  }' | expect_one_batch "a job that $verb each antenna of each channel"
done

awk 'BEGIN {
  for (v = 0; v < 400000; v++) {
    print "view v" v " start=" v * 8 " time=1000*3200000 byte=8*1\njob j" v " reads=v" v
  }
}' | expect_one_batch "reading interleaved plain views"

# Each job reads all the times so far, and writes one time of another array.
for kind in slice view; do
  awk -v kind="$kind" 'BEGIN {
    print "array mean start=0 element=8 time=400000"
    print "array power start=3200000 element=8 time=400000"
    for (t = 0; t < 400000; t++) {
      if (kind == "slice") print "slice past" t " of=power time=:" t + 1
      else print "view past" t " start=3200000 time=" t + 1 "*8 byte=8*1"
      print "slice m" t " of=mean time=" t "\njob j" t " reads=past" t " writes=m" t
    }
  }' | expect_one_batch "reading a $kind of the times so far"
done
