#!/bin/sh
# Tests the output and exit codes of the built program, $PROGRAM. It runs in an empty folder.
set -eu

# Runs a command, saves what it prints in the files out and err, and checks its exit code.
expect_exit() {
  expected_code=$1
  shift
  code=0
  "$@" > out 2> err || code=$?
  if [ "$code" != "$expected_code" ]; then
    echo "$*: expected exit code $expected_code, but got $code: $(cat err)"
    exit 1
  fi
}

expect_text() {
  grep -qF -- "$2" "$1" || { echo "expected '$2' in $1, but got: $(cat "$1")"; exit 1; }
}

sample=$(dirname "$0")/../sample
expect_exit 0 "$PROGRAM" show "$sample" --station unabara
expect_text out 'overtaken at Nakagawa by Express 201'

expect_exit 0 "$PROGRAM" write "$sample" today
expect_text today/playlists/unabara/1.csv '101,en,change at'
expect_exit 3 "$PROGRAM" write "$sample" today
expect_text err 'it already exists'

if [ -e /dev/full ]; then
  expect_exit 3 sh -c '"$0" write "$1" unreported > /dev/full' "$PROGRAM" "$sample"
  expect_text err 'the folder was written, but not its summary'
fi

mkdir mistyped
cp "$sample"/*.csv mistyped
sed 's/^201,,nakagawa,2/201,,nakagawa,1/' "$sample/timetable.csv" > mistyped/timetable.csv
expect_exit 2 "$PROGRAM" write mistyped refused
expect_text err 'trains 101 (line 5) and 201 (line 11) are both at platform 1 of nakagawa'
if [ -s out ] || [ -e refused ]; then
  echo "a refused timetable left output behind"
  exit 1
fi

expect_exit 2 "$PROGRAM" show missing
expect_text err 'no such file or folder'

expect_exit 0 "$PROGRAM" --help
expect_text out usage
