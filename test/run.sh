#!/bin/sh
# Tests the output and exit codes of the built program, $PROGRAM. It runs in an empty folder.
set -eu

# Runs a command, saves what it prints in the files out and err, and checks its exit code.
expect_exit() {
  expected_code=$1
  shift
  code=0
  "$@" > out 2> err || code=$?
  if [ "$code" != "$expected_code" ]; then
    echo "$*: expected exit code $expected_code, but got $code: $(cat err)"
    exit 1
  fi
}

expect_text() {
  grep -qF -- "$2" "$1" || { echo "expected '$2' in $1, but got: $(cat "$1")"; exit 1; }
}

here=$(dirname "$0")
expect_exit 0 "$PROGRAM" "$here/../example" --on 2027-01-07 --cattle 600 --sheep 900 --goats 700
diff "$here/example.out" out
expect_exit 0 "$PROGRAM" "$here/../example" --on 2027-01-07 --cattle 600 --sheep 900 --goats 700 \
  --until 2027-03-31
sed -n '/^Plan to/,/^The plan leaves/p' out | diff "$here/example_plan.out" -
expect_exit 0 "$PROGRAM" "$here/../example" --on 2027-01-07 --cattle 600 --sheep 900 --goats 700 \
  --at 'dry wells'
expect_text out 'The herd can stay in Dry Wells.'
expect_text out 'Suggested: Dry Wells, for about 25 days, until its reserve begins.'

cp -R "$here/../example" survey
sed 's/,1390$/,13900/' "$here/../example/grass.csv" > survey/grass.csv
expect_exit 0 "$PROGRAM" survey --on 2027-01-07 --cattle 600 --sheep 900 --goats 700
expect_text out "Check line 5 of grass.csv, as it's far from the fit."
expect_text out '283   283  reserved'

# A survey that has lost its reserves mustn't look as if all its areas were open.
rm survey/reserves.csv
expect_exit 2 "$PROGRAM" survey --cattle 600
expect_text err 'survey/reserves.csv: no such file or folder'

expect_exit 0 "$PROGRAM" --help
expect_text out usage

# Output that's lost exits with 3, whatever it was.
to_full_disk() { "$@" > /dev/full; }
expect_exit 3 to_full_disk "$PROGRAM" "$here/../example" --on 2027-01-07 --cattle 600
for flag in --help -h; do
  expect_exit 3 to_full_disk "$PROGRAM" "$flag"
  expect_text err 'the output is incomplete'
done
