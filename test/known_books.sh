#!/bin/sh
# Holds four books to their contents and their pages, byte for byte.
set -eu

check() {
  expected=$1
  shift
  "$PROGRAM" --out book --book "$@" > contents
  actual=$({ cat contents; ls book; cat book/*; } | cksum)
  rm -r book

  if [ "$actual" != "$expected" ]; then
    echo "the book $* has changed: its checksum is $actual, and was $expected" >&2
    exit 1
  fi
}

check '1813876417 97066' calm,breezy,gusty,stormy --seed 2027 --title 'Wind & Wings'
check '694532645 153569' gusty:7,2xbreezy:8,2xbreezy:6,2xcalm --seed -3 --first-page 95
check '3208944293 396391' 24xcalm:5 --seed 4766
check '3345185926 60014' 3xcalm --seed 9223372036854775806
