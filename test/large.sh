#!/bin/sh
# Runs the built program, $PROGRAM, on inputs of a telescope's size and beyond.
. "$(dirname "$0")/helpers.sh"

# 4,096 interleaved channels of a terabyte buffer make 8 million pairs, which are all apart.
awk 'BEGIN {
  for (c = 0; c < 4096; c++) {
    print "view c" c " start=" c * 512 " time=500000*2097152 antenna=64*8 byte=8*1"
    print "job j" c " writes=c" c
  }
}' > channels
plan channels
expect_one_batch_of 4096

# A million jobs take turns with 64 antennas.
awk 'BEGIN {
  for (a = 0; a < 64; a++) print "view a" a " start=" a * 8 " time=500000*2097152 channel=4096*512 byte=8*1"
  for (j = 0; j < 1000000; j++) print "job j" j " writes=a" j % 64
}' > antennas
plan antennas
expect_clashes 64
expect_batches 15625
expect_last_job "j999999 (writes a63 after j999935 writes a63)"

# These views span the largest buffer, and meet only at its last byte.
cat > ends <<'END'
view odd start=1 i=2305843009213693952*2
view rest start=4611686018427387903 i=2*-4611686018427387903
END
expect_exit 1 compare ends
expect_same "the output" "$(cat out)" \
  "clash at byte 4611686018427387903: odd[i=2305843009213693951] and rest[i=0]"

# Unrelated steps leave the search little to go on, so it has to stop at the default work limit.
cat > hard <<'END'
view a start=0 i=1000*817077201113 j=1000*611178003457 k=1000*273878288021
view b start=5 i=1000*531969375977 j=1000*507069465301 k=1000*407608742239
job first writes=a
job second reads=b
END
plan hard
expect_same "the hard pair" "$(head -n 1 out)" "undecided: a and b are treated as clashing"
expect_batches 2

# The deepest search that's allowed has to fit on the real stack, and one level more is undecided.
compare_deep() {
  awk -v n="$1" 'BEGIN {
    printf "view deep start=0"
    for (d = 0; d < n; d++) printf " d%d=2*1", d
    print "\nview last start=" n
  }' > "deep_$1"
  expect_exit 1 compare "deep_$1" --work-limit 1000000
  expect_same "the verdict" "$(cut -d: -f1 out)" "$2"
}
compare_deep 1000 "clash at byte 1000"
compare_deep 1001 undecided
