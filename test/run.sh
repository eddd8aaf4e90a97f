#!/bin/sh
# Tests the output and exit codes of the built program, $PROGRAM. It runs in an empty folder.
set -eu

# Runs a command, saves what it prints in the files out and err, and checks its exit code.
expect_exit() {
  expected_code=$1
  shift
  code=0
  "$@" > out 2> err || code=$?
  if [ "$code" != "$expected_code" ]; then
    echo "$*: expected exit code $expected_code, but got $code: $(cat err)"
    exit 1
  fi
}

expect_text() {
  grep -qF -- "$2" "$1" || { echo "expected '$2' in $1, but got: $(cat "$1")"; exit 1; }
}

# Bytes that aren't text pass through too.
printf '2027-01-06T10:00:00Z \377\000\n' > in
printf '2027-01-06T10:00:00.000000000Z\tin:1\t2027-01-06T10:00:00Z \377\000\n' > expected
expect_exit 0 "$PROGRAM" in
cmp expected out

# --match tells such bytes apart.
printf '2027-01-06T10:00:01Z \376 \357\277\275\n' | cat in - > two
printf '2027-01-06T10:00:00.000000000Z\ttwo:1\t2027-01-06T10:00:00Z \377\000\n' > expected
expect_exit 0 "$PROGRAM" two --match "$(printf '\377')"
cmp expected out

mkfifo pipe
expect_exit 1 "$PROGRAM" pipe
expect_text err 'has to be a regular file'

expect_exit 1 "$PROGRAM" missing
expect_text err 'no such file or folder'

if [ -c /dev/full ]; then
  for option in --quiet --measure; do
    expect_exit 1 sh -c '"$PROGRAM" in "$1" > /dev/full' sh "$option"
    expect_text err 'standard output: the disk is full'
  done
fi

expect_exit 0 "$PROGRAM" --help
expect_text out usage
expect_text out '--match TEXT'
