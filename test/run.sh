#!/bin/sh
# Runs the built program, $PROGRAM, with its Python, on the example.
set -eu
cp "$(dirname "$0")"/../example/* .

standings() { "$PROGRAM" "$@" --matches matches.csv --rules rules.json > out; }

expect_line() {
  grep -qxF -- "$1" out || { echo "expected '$1', but got: $(cat out)"; exit 1; }
}

standings table
expect_line '  1  Avon     2  2  0  0   3   0  +3    6'

standings compare --home Calder --away Avon
expect_line 'The old display would be wrong on 3 of 16 scorelines.'

# On this score, the example's own rules give Brent, Calder, Avon. README.md's ready rules don't go
# back to Calder's win over Avon, and the two have scored as many goals.
for rules in uefa.json two_meetings.json; do
  "$PROGRAM" table --matches matches.csv --rules $rules --home Calder --away Avon --score 2-0 > out
  expect_line ' =2  Avon     3  2  0  1   3   2  +1    6'
done

# Output that's lost mustn't pass for a finished table.
if [ -w /dev/full ]; then
  code=0
  "$PROGRAM" table --matches matches.csv --rules rules.json > /dev/full 2> out || code=$?
  test "$code" -eq 1
  grep -q '^standings: the output is incomplete' out
fi
