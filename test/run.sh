#!/bin/sh
# Tests the output and exit codes of the built program, $PROGRAM. It runs in an empty folder.
set -eu

# Runs a command, saves what it prints in the files out and err, and checks its exit code.
expect_exit() {
  expected_code=$1
  shift
  code=0
  "$@" > out 2> err || code=$?
  if [ "$code" != "$expected_code" ]; then
    echo "$*: expected exit code $expected_code, but got $code: $(cat err)"
    exit 1
  fi
}

expect_text() {
  grep -qF -- "$2" "$1" || { echo "expected '$2' in $1, but got: $(cat "$1")"; exit 1; }
}

examples=$(dirname "$0")/../examples

expect_exit 0 "$PROGRAM" sheet "$examples/report.txt"
expect_text out '  6 |ROOM: DOG RUN 1'

expect_exit 0 "$PROGRAM" extract "$examples/report.txt" --marks "$examples/marks.txt" --out today
cmp "$examples/animals.csv" today/animals.csv
[ "$(grep -c '<article>' today/cards.html)" = 6 ]

# The earlier table is known under another name too.
ln -s today/animals.csv link.csv
ln -s today yesterday
for table in link.csv yesterday/animals.csv; do
  expect_exit 2 "$PROGRAM" extract "$examples/report.txt" --marks "$examples/marks.txt" --out today \
    --since "$table"
  expect_text err 'the earlier table would be replaced'
done

expect_exit 2 "$PROGRAM" sheet missing
expect_text err 'no such file or folder'

expect_exit 0 "$PROGRAM" --help
expect_text out usage
