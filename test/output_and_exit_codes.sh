#!/bin/sh
# Tests the output and exit codes of the built program, $PROGRAM. It runs in an empty folder.
set -eu

"$PROGRAM" --help | grep -q usage

# The largest grid, with the largest seed.
"$PROGRAM" --size 10 --seed 9223372036854775807 > printed.svg
"$PROGRAM" --size 10 --seed 9223372036854775807 --out saved.svg
cmp printed.svg saved.svg
test "$(grep -o 'class="kite"' saved.svg | wc -l)" -eq 9

code=0
"$PROGRAM" --size 11 2> error || code=$?
test "$code" -eq 2
grep -q -- --size error

# A sheet that's printed to a full disk is reported.
code=0
"$PROGRAM" --size 5 > /dev/full 2> error || code=$?
test "$code" -eq 1
grep -q 'the disk is full' error
