#!/bin/sh
# Tests the output and exit codes of the built program, $PROGRAM. It runs in an empty folder.
set -eu

# Runs a command, saves what it prints in the files out and err, and checks its exit code.
expect_exit() {
  expected_code=$1
  shift
  code=0
  "$@" > out 2> err || code=$?
  if [ "$code" != "$expected_code" ]; then
    echo "$*: expected exit code $expected_code, but got $code: $(cat err)"
    exit 1
  fi
}

expect_text() {
  grep -qF -- "$2" "$1" || { echo "expected '$2' in $1, but got: $(cat "$1")"; exit 1; }
}

echo '{"kind": "partial", "timestamp": "2027-01-08T23:50:00-03:00"}' > sample.json
"$PROGRAM" encode sample.json | expect_exit 0 "$PROGRAM" decode -
expect_text out '"timestamp": "2027-01-09T02:50:00Z"'

expect_exit 0 "$PROGRAM" encode sample.json -o sample.pb
"$PROGRAM" decode sample.pb | "$PROGRAM" encode - | cmp - sample.pb

expect_exit 1 "$PROGRAM" decode sample.json
expect_exit 2 "$PROGRAM" decode missing
expect_text err 'no such file or folder'

# A sample on standard input is as safe as one that's named.
expect_exit 0 "$PROGRAM" encode - -o sample.pb < sample.json
expect_exit 2 "$PROGRAM" encode - -o sample.json < sample.json
expect_text err '--out would overwrite the sample'
"$PROGRAM" encode sample.json | cmp - sample.pb

# Output that's lost is a file that can't be written.
to_full_disk() { "$PROGRAM" "$@" > /dev/full; }
expect_exit 2 to_full_disk encode sample.json
expect_exit 2 to_full_disk decode sample.pb
expect_text err 'busboard: standard output: the disk is full'

expect_exit 0 "$PROGRAM" --help
expect_text out usage
