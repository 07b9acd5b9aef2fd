#!/bin/sh
# Tests the output and exit codes of the built program, $PROGRAM. It runs in an empty folder.
set -eu

# Runs a command, saves what it prints in the files out and err, and checks its exit code.
expect_exit() {
  expected_code=$1
  shift
  code=0
  "$@" > out 2> err || code=$?
  if [ "$code" != "$expected_code" ]; then
    echo "$*: expected exit code $expected_code, but got $code: $(cat err)"
    exit 1
  fi
}

expect_text() {
  grep -qF -- "$2" "$1" || { echo "expected '$2' in $1, but got: $(cat "$1")"; exit 1; }
}

examples=$(dirname "$0")/../examples

expect_exit 0 "$PROGRAM" records "$examples/meeting.cvf"
diff "$examples/records.txt" out

expect_exit 0 "$PROGRAM" report "$examples/meeting.cvf" --rules "$examples/rules.json"
diff "$examples/report.txt" out

expect_exit 0 "$PROGRAM" minutes "$examples/meeting.cvf" --rules "$examples/rules.json"
diff "$examples/minutes.txt" out

expect_exit 0 "$PROGRAM" minutes "$examples/meeting.cvf" --rules "$examples/rules.json" --question 1
diff "$examples/question-1.txt" out

mkdir minutes
expect_exit 0 "$PROGRAM" correct "$examples/meeting.cvf" --rules "$examples/rules.json" \
  --corrections minutes/corrections.jsonl --question 1 --member 'Dev Patel' --to no \
  --clerk 'Jo Marsh' --reason 'Wrong button'
expect_exit 0 "$PROGRAM" report "$examples/meeting.cvf" --rules "$examples/rules.json" \
  --corrections minutes/corrections.jsonl
expect_text out 'Correction 1, by Jo Marsh'
expect_text out 'The result would be: LOST'

expect_exit 2 "$PROGRAM" records missing
expect_text err 'no such file or folder'

expect_exit 0 "$PROGRAM" --help
expect_text out usage
