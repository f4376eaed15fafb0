#!/bin/sh
# Checks the answers at the program's edges: the buffer's last byte, the most axes, the work limit
# and the deepest search.
. "$(dirname "$0")/helpers.sh"

# These views span the largest buffer, and meet only at its last byte.
cat > view_ends <<'END'
view odd start=1 i=2305843009213693952*2
view rest start=4611686018427387903 i=2*-4611686018427387903
END
expect_exit 1 compare view_ends
expect_same "the output" "$(cat out)" \
  "clash at byte 4611686018427387903: odd[i=2305843009213693951] and rest[i=0]"

# These slices span the largest buffer, and their common gap is too large for 64 bits.
cat > slice_ends <<'END'
array all start=0 element=1 i=4611686018427387904
slice one of=all i=3::461168601842738790
slice other of=all i=::1537228672809129301
job fill writes=one
job sum reads=other
END
plan --work-limit 0 slice_ends
expect_same "the clash" "$(head -n 1 out)" "clash at byte 4611686018427387903: \
one[i=10, byte=0] and other[i=3, byte=0]; they share all[i=4611686018427387903]"

# An array may have far more axes than a search has levels.
awk 'BEGIN {
  printf "array wide start=0 element=1"
  for (d = 0; d < 200000; d++) printf " d%d=%d", d, d < 62 ? 2 : 1
  printf "\nslice last of=wide"
  for (d = 199999; d >= 0; d--) printf " d%d=%d", d, d < 62
  print "\njob fill writes=wide\njob sum reads=last"
}' > wide
plan --work-limit 0 wide
expect_same "the wide clash" "$(head -n 1 out | cut -d: -f1)" "clash at byte 4611686018427387903"

# Unrelated steps leave the search little to go on, so it has to stop at the default work limit.
cat > hard <<'END'
view a start=0 i=1000*817077201113 j=1000*611178003457 k=1000*273878288021
view b start=5 i=1000*531969375977 j=1000*507069465301 k=1000*407608742239
job first writes=a
job second reads=b
END
plan hard
expect_same "the hard pair" "$(head -n 1 out)" "undecided: a and b are treated as clashing"
expect_batches 2

# The deepest search that's allowed has to fit on the real stack, and one level more is undecided.
compare_deep() {
  awk -v n="$1" 'BEGIN {
    printf "view deep start=0"
    for (d = 0; d < n; d++) printf " d%d=2*1", d
    print "\nview last start=" n
  }' > "deep_$1"
  expect_exit 1 compare "deep_$1" --work-limit 1000000
  expect_same "the verdict" "$(cut -d: -f1 out)" "$2"
}
compare_deep 1000 "clash at byte 1000"
compare_deep 1001 undecided
