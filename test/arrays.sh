#!/bin/sh
# Runs the built program, $PROGRAM, on many slices, deep ones and wide ones. Each run takes a second
# or two.
. "$(dirname "$0")/helpers.sh"

# 4,096 interleaved channels make 8 million pairs, which are all apart.
awk 'BEGIN {
  print "array vis start=0 element=8 time=500000 channel=4096 antenna=64"
  for (c = 0; c < 4096; c++) print "slice c" c " of=vis channel=" c "\njob j" c " writes=c" c
}' > channels
plan --work-limit 0 channels
expect_one_batch_of 4096

# Each of 400,000 slices is cut from the one before.
awk 'BEGIN {
  print "array s0 start=0 element=8 time=500000 channel=4096 antenna=64"
  for (s = 1; s <= 400000; s++) print "slice s" s " of=s" s - 1 " time=1:"
  print "job fill writes=s400000\njob sum reads=s0"
}' > chain
plan --work-limit 0 chain
expect_same "the chain's end" "$(sed -n '1s/.*; //p' out)" \
  "they share s0[time=400000:500000, channel=0:4096, antenna=0:64]"

# Every pair of such a chain is skipped. Walking up it for each of them would take hours.
head -n 20000 chain > short_chain
expect_exit 0 compare --work-limit 0 short_chain
expect_same "the chain's pairs" "$(cat out)" ""

# An array may have far more axes than a search has levels.
awk 'BEGIN {
  printf "array wide start=0 element=1"
  for (d = 0; d < 200000; d++) printf " d%d=%d", d, d < 62 ? 2 : 1
  printf "\nslice last of=wide"
  for (d = 199999; d >= 0; d--) printf " d%d=%d", d, d < 62
  print "\njob fill writes=wide\njob sum reads=last"
}' > wide
plan --work-limit 0 wide
expect_same "the wide clash" "$(head -n 1 out | cut -d: -f1)" "clash at byte 4611686018427387903"

# These slices span the largest buffer, and their common gap is too large for 64 bits.
cat > ends <<'END'
array all start=0 element=1 i=4611686018427387904
slice one of=all i=3::461168601842738790
slice other of=all i=::1537228672809129301
job fill writes=one
job sum reads=other
END
plan --work-limit 0 ends
expect_same "the ends" "$(head -n 1 out)" "clash at byte 4611686018427387903: \
one[i=10, byte=0] and other[i=3, byte=0]; they share all[i=4611686018427387903]"
