#!/bin/sh
# Checks that the built program, $PROGRAM, never writes to the file that it's reading.
set -eu

fail() { echo "$1"; exit 1; }

seq 100000 > original
"$PROGRAM" compress original packed

cp packed file
code=0
"$PROGRAM" decompress file - 1<> file 2> err || code=$?
cmp -s file packed || fail "the input was spoiled, with code $code: $(cat err)"
