#!/bin/sh
# Holds twenty seeds of every grade and size to the puzzles that they've always made. Sheets that
# were printed with an older build depend on these, so don't update a checksum to get this to pass.
set -eu

# Each answer's strings are listed in the order of their letters, from the kite to the flyer.
check() {
  actual=$(
    for seed in $(seq 0 19); do
      "$PROGRAM" --grade "$1" --size "$2" --seed "$seed" --answer full | grep -o 'points="[^"]*"'
    done | cksum
  )

  if [ "$actual" != "$3" ]; then
    echo "the $1 puzzles of size $2 have changed: their checksum is $actual, and was $3" >&2
    exit 1
  fi
}

check calm 5 '747288175 4520'
check calm 6 '2788372635 6420'
check calm 7 '4260808563 8640'
check breezy 6 '3223764091 6420'
check breezy 7 '2458607371 8640'
check breezy 8 '373828836 11180'
check gusty 7 '174042702 8640'
check gusty 8 '1285200513 11180'
check gusty 9 '135284635 14040'
check gusty 10 '978547487 17220'
check stormy 9 '4144768552 14040'
check stormy 10 '1792310097 17220'
