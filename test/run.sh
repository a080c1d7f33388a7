#!/bin/sh
# Tests the output and exit codes of the built program, $PROGRAM. It runs in an empty folder.
set -eu

# Runs a command, saves what it prints in the files out and err, and checks its exit code.
expect_exit() {
  expected_code=$1
  shift
  code=0
  "$@" > out 2> err || code=$?
  if [ "$code" != "$expected_code" ]; then
    echo "$*: expected exit code $expected_code, but got $code: $(cat err)"
    exit 1
  fi
}

expect_text() {
  grep -qF -- "$2" "$1" || { echo "expected '$2' in $1, but got: $(cat "$1")"; exit 1; }
}

printf 'time,calls\n09:00,50\n09:15,0\n' > calls.csv
printf 'name,shift\nAna,9:00-17:00\n' > roster.csv
set -- --handling 3m --target 80 --within 20s

expect_exit 0 "$PROGRAM" calls.csv roster.csv "$@"
expect_text out "<rect class='shortage'"
expect_text out "<rect class='surplus'"
mv out printed.svg

expect_exit 0 "$PROGRAM" calls.csv roster.csv "$@" --out saved.svg
diff printed.svg saved.svg

expect_exit 1 "$PROGRAM" roster.csv calls.csv "$@"
expect_text err 'roster.csv:1: no column is headed "time"'

expect_exit 2 "$PROGRAM" missing roster.csv "$@"
expect_text err 'no such file or folder'

expect_exit 0 "$PROGRAM" --help
expect_text out usage
expect_text out '--min-request TIME'

# The list is lost on a full disk.
code=0
"$PROGRAM" calls.csv roster.csv "$@" --list > /dev/full 2> err || code=$?
[ "$code" = 3 ]
expect_text err "couldn't write the list"
