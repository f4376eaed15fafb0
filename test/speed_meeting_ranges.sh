#!/bin/sh
# Planning must be quick when views' ranges meet, but no job waits for another. Each run here takes
# a second or two, and looking at every pair would take from minutes to hours.
. "$(dirname "$0")/helpers.sh"

# Each channel is written by one job. They're slices of one array, so they need no steps.
awk 'BEGIN {
  print "array vis start=0 element=8 time=1000 channel=400000"
  for (c = 0; c < 400000; c++) print "slice c" c " of=vis channel=" c "\njob j" c " writes=c" c
}' > channels
plan channels
expect_one_batch_of 400000
plan --work-limit 0 channels
expect_one_batch_of 400000

# Each antenna of each channel has a job.
for verb in writes reads; do
  awk -v verb="$verb" 'BEGIN {
    print "array vis start=0 element=8 time=1000 channel=6250 antenna=64"
    for (s = 0; s < 400000; s++) {
      print "slice s" s " of=vis channel=" int(s / 64) " antenna=" s % 64
      print "job j" s " " verb "=s" s
    }
  }' > "${verb}_antennas"
  plan "${verb}_antennas"
  expect_one_batch_of 400000
done

# Interleaved plain views are only read.
awk 'BEGIN {
  for (v = 0; v < 400000; v++) {
    print "view v" v " start=" v * 8 " time=1000*3200000 byte=8*1\njob j" v " reads=v" v
  }
}' > plain_readers
plan plain_readers
expect_one_batch_of 400000

# Each job reads all the times so far, and writes one time of another array.
for kind in slice view; do
  awk -v kind="$kind" 'BEGIN {
    print "array mean start=0 element=8 time=400000"
    print "array power start=3200000 element=8 time=400000"
    for (t = 0; t < 400000; t++) {
      if (kind == "slice") print "slice past" t " of=power time=:" t + 1
      else print "view past" t " start=3200000 time=" t + 1 "*8 byte=8*1"
      print "slice m" t " of=mean time=" t "\njob j" t " reads=past" t " writes=m" t
    }
  }' > "past_${kind}s"
  plan "past_${kind}s"
  expect_one_batch_of 400000
done

# Written plain views that are interleaved are still tried in pairs, so there are fewer of these.
# 4,096 channels of a terabyte buffer make 8 million pairs, which are all apart.
awk 'BEGIN {
  for (c = 0; c < 4096; c++) {
    print "view c" c " start=" c * 512 " time=500000*2097152 antenna=64*8 byte=8*1"
    print "job j" c " writes=c" c
  }
}' > plain_writers
plan plain_writers
expect_one_batch_of 4096
