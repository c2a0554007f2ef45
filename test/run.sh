#!/bin/sh
# Runs the built program, $PROGRAM, in an empty folder, with the real clock and disk.
set -eu

cp "$(dirname "$0")/../example/schemes.txt" .

"$PROGRAM" add 2020-01-06..2020-01-08 --nights hospital
"$PROGRAM" entries | grep -F '3 nights in hospital'

code=0
"$PROGRAM" add 8999-01-01 --hours 5 2> err || code=$?
test "$code" = 1
grep -F "hasn't come yet" err
