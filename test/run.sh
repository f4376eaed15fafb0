#!/bin/sh
# Tests the output and exit codes of the built program, $PROGRAM. It runs in an empty folder.
set -eu

# Runs a command, saves what it prints in the files out and err, and checks its exit code.
expect_exit() {
  expected_code=$1
  shift
  code=0
  "$@" > out 2> err || code=$?
  if [ "$code" != "$expected_code" ]; then
    echo "$*: expected exit code $expected_code, but got $code: $(cat err)"
    exit 1
  fi
}

expect_text() {
  grep -qF -- "$2" "$1" || { echo "expected '$2' in $1, but got: $(cat "$1")"; exit 1; }
}

cat > in <<'END'
view even start=0 antenna=64*16 byte=8*1
view odd  start=8 antenna=64*16 byte=8*1
view last start=1023
END
expect_exit 0 "$PROGRAM" compare in even odd
expect_text out 'apart: even and odd'

expect_exit 1 "$PROGRAM" compare - odd last < in
expect_text out 'clash at byte 1023: odd[antenna=63, byte=7] and last[]'

expect_exit 2 "$PROGRAM" compare missing
expect_text err 'no such file or folder'

# Output that was lost must pass for neither a plan nor a verdict.
if [ -w /dev/full ]; then
  echo 'job fill writes=even' >> in
  for command in plan compare; do
    expect_exit 3 sh -c '"$PROGRAM" "$1" in > /dev/full' sh "$command"
    expect_text err 'the output is incomplete'
  done

  # The same goes for the help, however it's asked for.
  for words in --help -h help 'plan --help' 'compare --help' 'help plan' 'compare in -h'; do
    expect_exit 3 sh -c '"$PROGRAM" $1 > /dev/full' sh "$words"
    expect_text err 'overlap: the output is incomplete'
  done
fi

expect_exit 0 "$PROGRAM" --help
expect_text out usage
