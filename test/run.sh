#!/bin/sh
# Tests the output and exit codes of the built program, $PROGRAM. It runs in an empty folder.
set -eu

# Runs a command, saves what it prints in the files out and err, and checks its exit code.
expect_exit() {
  expected_code=$1
  shift
  code=0
  "$@" > out 2> err || code=$?
  if [ "$code" != "$expected_code" ]; then
    echo "$*: expected exit code $expected_code, but got $code: $(cat err)"
    exit 1
  fi
}

expect_text() {
  grep -qF -- "$2" "$1" || { echo "expected '$2' in $1, but got: $(cat "$1")"; exit 1; }
}

cat > script <<'END'
table t (id, n) values (1, 10)
session ann snapshot per statement { a1: update t set n = n + 1  a2: commit }
session bob snapshot per statement { b1: update t set n = n * 2  b2: commit }
schedule a1 b1 a2 b2
END
expect_exit 0 "$PROGRAM" script
expect_text out 'final t: (1, 22)'

echo 'schedule a1 b1 b2' >> script
expect_exit 1 "$PROGRAM" - < script
expect_text out "impossible: b2 can't run while bob waits for ann on t[1]"

expect_exit 2 "$PROGRAM" missing
expect_text err 'no such file or folder'

expect_exit 0 "$PROGRAM" --help
expect_text out usage
