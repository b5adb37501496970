#!/bin/sh
# Tests the output and exit codes of the built program, $PROGRAM. It runs in an empty folder.
set -eu

tests=$(dirname "$0")
cp "$tests"/../example/* .

# Runs a command, saves what it prints in the files out and err, and checks its exit code.
expect_exit() {
  expected_code=$1
  shift
  code=0
  "$@" > out 2> err || code=$?
  if [ "$code" != "$expected_code" ]; then
    echo "$*: expected exit code $expected_code, but got $code: $(cat err)"
    exit 1
  fi
}

expect_text() {
  grep -qF -- "$2" "$1" || { echo "expected '$2' in $1, but got: $(cat "$1")"; exit 1; }
}

expect_exit 0 "$PROGRAM" status plan.json journal.jsonl --as-of 2026-09-28
diff "$tests/status.out" out

expect_exit 0 "$PROGRAM" jobs plan.json journal.jsonl jobs.json --as-of 2026-09-28
diff "$tests/jobs.out" out

expect_exit 0 "$PROGRAM" roster plan.json journal.jsonl jobs.json --as-of 2026-09-28
diff "$tests/roster.out" out

expect_exit 0 "$PROGRAM" exam plan.json journal.jsonl --as-of 2026-09-28
diff "$tests/exam.out" out

expect_exit 2 "$PROGRAM" status plan.json missing
expect_text err 'no such file or folder'

expect_exit 0 "$PROGRAM" --help
expect_text out usage
