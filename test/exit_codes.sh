#!/bin/sh
# Tests the exit codes of the built program, with real files and streams.
. "$(dirname "$0")/helpers.sh"

cat > in <<'END'
view even start=0 antenna=64*16 byte=8*1
view odd  start=8 antenna=64*16 byte=8*1
view last start=1023
END
expect_exit 0 compare in even odd
expect_text out 'apart: even and odd'

expect_exit 1 compare - odd last < in
expect_text out 'clash at byte 1023: odd[antenna=63, byte=7] and last[]'

expect_exit 2 compare missing
expect_text err 'no such file or folder'

expect_exit 0 --help
expect_text out usage

# Output that was lost must pass for neither a plan nor a verdict.
if [ -w /dev/full ]; then
  output=/dev/full
  echo 'job fill writes=even' >> in
  for command in plan compare; do
    expect_exit 3 "$command" in
    expect_text err 'the output is incomplete'
  done

  # The same goes for the help, however it's asked for.
  for words in --help -h help 'plan --help' 'compare --help' 'help plan' 'compare in -h'; do
    expect_exit 3 $words
    expect_text err 'overlap: the output is incomplete'
  done
fi
