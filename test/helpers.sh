# What the scripts in this folder share. Each starts in an empty folder, with the built program in
# $PROGRAM. This file has no #! line, so it isn't run as a test.
set -eu

# A script may change these. They're the time that one run may take, and where its output goes.
seconds=30
output=out

fail() {
  echo "$last_run: $1"
  exit 1
}

# expect_exit CODE ARGUMENTS... runs the program. Its messages go to the file err.
expect_exit() {
  expected_code=$1
  shift
  last_run=$*
  code=0
  timeout "$seconds" "$PROGRAM" "$@" > "$output" 2> err || code=$?
  [ "$code" != 124 ] || fail "it took over $seconds seconds"
  [ "$code" = "$expected_code" ] || fail "expected exit code $expected_code, but got $code: $(cat err)"
}

plan() { expect_exit 0 plan "$@"; }

# expect_same WHAT ACTUAL EXPECTED
expect_same() { [ "$2" = "$3" ] || fail "expected $1 to be '$3', but got '$2'"; }

# expect_text FILE TEXT
expect_text() { grep -qF -- "$2" "$1" || fail "expected '$2' in $1, but got: $(cat "$1")"; }

# These check the plan that was printed last.
expect_clashes() { expect_same "the number of clashes" "$(grep -c '^clash' "$output")" "$1"; }
expect_batches() { expect_same "the number of batches" "$(grep -c '^batch' "$output")" "$1"; }
expect_jobs() { expect_same "the number of jobs" "$(grep -c '^  ' "$output")" "$1"; }
expect_last_job() { expect_same "the last job" "$(tail -n 1 "$output")" "  $1"; }

# The plan is one batch of this many jobs, with no clash and no undecided pair.
expect_one_batch_of() {
  expect_same "all but the jobs" "$(grep -v '^  ' "$output")" "batch 1"
  expect_jobs "$1"
}
