#!/bin/sh
# Tests the output and exit codes of the built program, $PROGRAM. It runs in an empty folder.
set -eu

# Runs a command, saves what it prints in the files out and err, and checks its exit code.
expect_exit() {
  expected_code=$1
  shift
  code=0
  "$@" > out 2> err || code=$?
  if [ "$code" != "$expected_code" ]; then
    echo "$*: expected exit code $expected_code, but got $code: $(cat err)"
    exit 1
  fi
}

expect_text() {
  grep -qF -- "$2" "$1" || { echo "expected '$2' in $1, but got: $(cat "$1")"; exit 1; }
}

examples=$(dirname "$0")/../examples
expect_exit 0 "$PROGRAM" "$examples/plant.json" "$examples/week.json"
diff "$examples/statement.txt" out

# README.md shows some of those lines.
sed -n '/^```text$/,/^```$/p' "$examples/../README.md" | grep -v -e '^```' -e '^\.\.\.$' > shown
if grep -vxFf out shown; then
  echo "README.md shows those lines, but the example doesn't print them"
  exit 1
fi

sed 's/"Power"/"Powr"/' "$examples/week.json" > misspelled.json
expect_exit 1 "$PROGRAM" "$examples/plant.json" misspelled.json
expect_text err 'neither a team nor an outside cause'

expect_exit 2 "$PROGRAM" "$examples/plant.json" missing
expect_text err 'no such file or folder'

if [ -c /dev/full ]; then
  expect_exit 3 sh -c '"$PROGRAM" "$1/plant.json" "$1/week.json" > /dev/full' sh "$examples"
  expect_text err 'the output is incomplete'
fi
