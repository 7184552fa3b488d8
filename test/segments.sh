#!/bin/sh
# Runs the built program, $PROGRAM, on real files and pipes with --segment.
set -eu
export STET_CORES=4

fail() { echo "$1"; exit 1; }
size() { wc -c < "$1"; }

head -c 1000000 /dev/urandom > noise
seq 300000 > numbers
cat noise numbers "$PROGRAM" noise > mixed
truncate -s 6M mixed

# Several cores make the same file and report as a pipe: in a relay, or in a race for one segment.
for options in '--segment 1048576' '--segment 700000 --states 70000 --window 1000' \
    '--segment 9000000 --states 70000'; do
  "$PROGRAM" compress mixed mixed.dmc $options
  cat mixed | "$PROGRAM" compress - - $options | cmp - mixed.dmc
  "$PROGRAM" report mixed $options --every 1 > rows
  cat mixed | "$PROGRAM" report - $options --every 1 | cmp - rows
  "$PROGRAM" decompress mixed.dmc back
  cmp back mixed
  "$PROGRAM" decompress mixed.dmc - | cmp - mixed
done

"$PROGRAM" compress mixed mixed.dmc --segment 1048576
split -b 1048576 mixed piece.
apart=0
for piece in piece.*; do apart=$((apart + $("$PROGRAM" compress "$piece" - | wc -c))); done
[ "$(size mixed.dmc)" -le $((apart + 6 * 24)) ] || fail "the segments cost too much"

mkdir stopped
truncate -s 20G sparse
code=0
timeout --preserve-status 1 "$PROGRAM" compress sparse stopped/out --segment 4000000 || code=$?
[ "$code" -eq 143 ] && [ -z "$(ls -A stopped)" ] || fail "a signal left $(ls -A stopped), with code $code"
rm sparse
