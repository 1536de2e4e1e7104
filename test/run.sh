#!/bin/sh
# Tests the output and exit codes of the built program, $PROGRAM. It runs in an empty folder.
set -eu

# Runs a command, saves what it prints in the files out and err, and checks its exit code.
expect_exit() {
  expected_code=$1
  shift
  code=0
  "$@" > out 2> err || code=$?
  if [ "$code" != "$expected_code" ]; then
    echo "$*: expected exit code $expected_code, but got $code: $(cat err)"
    exit 1
  fi
}

expect_text() {
  grep -qF -- "$2" "$1" || { echo "expected '$2' in $1, but got: $(cat "$1")"; exit 1; }
}

printf 'Item,Qty,Price\nOak chairs,6,50\nPiano,1,900\n' > claim.csv
printf 'LINE DESCRIPTION  QTY     ACV\n7    CHAIR OAK      4  200.00\n' > valuation.txt

expect_exit 0 "$PROGRAM" claim.csv valuation.txt --out sheet.csv
expect_text sheet.csv 'Missing,3,,,Piano,,1,900.00,0.00,900.00'
expect_text sheet.csv 'Reduced count,2,,,Oak chairs,,2,100.00,0.00,100.00'
expect_text sheet.csv 'Total,,,,,,,1200.00,200.00,1000.00'

# An input isn't overwritten under another name either.
ln -s claim.csv link.csv
expect_exit 2 "$PROGRAM" claim.csv valuation.txt --out link.csv
expect_text claim.csv 'Oak chairs,6,50'

expect_exit 1 "$PROGRAM" valuation.txt claim.csv
expect_text err 'no row has the headings'

expect_exit 2 "$PROGRAM" missing valuation.txt
expect_text err 'no such file or folder'

expect_exit 0 "$PROGRAM" --help
expect_text out usage
