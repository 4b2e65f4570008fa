#!/bin/sh
# Tests the output and exit codes of the built program, $PROGRAM. It runs in an empty folder.
set -eu

# Runs a command, saves what it prints in the files out and err, and checks its exit code.
expect_exit() {
  expected_code=$1
  shift
  code=0
  "$@" > out 2> err || code=$?
  if [ "$code" != "$expected_code" ]; then
    echo "$*: expected exit code $expected_code, but got $code: $(cat err)"
    exit 1
  fi
}

expect_text() {
  grep -qF -- "$2" "$1" || { echo "expected '$2' in $1, but got: $(cat "$1")"; exit 1; }
}

cat > rules <<END
radius 14.2
miss 199.6
point a 0 61
point b 61 0
drop 0 of 1+
END

printf 'team,stone,pin,a,b\nItaly,G1,20.1,,\n' > stones
expect_exit 0 "$PROGRAM" rules stones
expect_text out '1  Italy  34.30'

# A ranking that couldn't be written isn't a success.
if [ -w /dev/full ]; then
  expect_exit 3 sh -c '"$PROGRAM" rules stones > /dev/full'
  expect_text err 'the output is incomplete'
fi

echo 'Italy,G2,,70,70' >> stones
expect_exit 1 "$PROGRAM" rules stones
expect_text err 'neither position covers the pin'
test ! -s out

expect_exit 2 "$PROGRAM" rules missing
expect_text err 'no such file or folder'

expect_exit 0 "$PROGRAM" --help
expect_text out usage
