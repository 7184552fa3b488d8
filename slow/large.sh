#!/bin/sh
# Tries the largest sizes, which takes some minutes, about 7 GB of memory and 5 GB of disk. PROGRAM
# is the path of the built program.
set -eu

work=$(mktemp -d)
trap 'rm -r "$work"' EXIT

# Sends what the function `input` prints through both commands, and compares the result.
round_trip() {
  restored=$(input | "$PROGRAM" compress - - "$@" | "$PROGRAM" decompress - - | cksum)
  [ "$restored" = "$(input | cksum)" ] || { echo "the input didn't come back"; exit 1; }
}

expect_in_report() {
  word=$1
  shift
  input | "$PROGRAM" report - "$@" > "$work/report"
  grep -q "$word" "$work/report" || { echo "expected '$word' in the report"; exit 1; }
}

head -c 160000000 /dev/urandom > "$work/noise"

echo "resets of the default machine"
input() { for _ in 1 2 3 4 5; do head -c 4000000 "$work/noise"; seq 3000000; done; }
expect_in_report "reset after"
round_trip

echo "the largest machine, filled"
input() { cat "$work/noise"; seq 1000000; }
expect_in_report filled --states 268435456 --route 1 --others 1
round_trip --states 268435456 --route 1 --others 1

echo "more than 4 GiB"
input() { head -c 4300000000 /dev/zero; }
round_trip

echo "a file of more than 4 GiB, with resets near both ends, on several cores"
busy() { for _ in $(seq 12); do head -c 4000000 "$work/noise"; seq 3000000; done; }
busy > "$work/image"
truncate -s 4200000000 "$work/image"
busy >> "$work/image"
"$PROGRAM" compress "$work/image" "$work/image.dmc"
cat "$work/image" | "$PROGRAM" compress - - | cmp - "$work/image.dmc"
"$PROGRAM" decompress "$work/image.dmc" "$work/back"
cmp "$work/image" "$work/back"
rm "$work/back"

echo "the same in segments, and a salvage with a hole of 4 GiB"
"$PROGRAM" compress "$work/image" "$work/image.dmc" --segment 300000000
cat "$work/image" | "$PROGRAM" compress - - --segment 300000000 | cmp - "$work/image.dmc"
"$PROGRAM" decompress "$work/image.dmc" "$work/back"
cmp "$work/image" "$work/back"
rm "$work/back"

echo "ranges that begin beyond 4 GiB, and that are longer"
"$PROGRAM" decompress "$work/image.dmc" - --from 4300000001 --length 1000000 > "$work/back"
tail -c +4300000002 "$work/image" | head -c 1000000 | cmp - "$work/back"
"$PROGRAM" decompress "$work/image.dmc" "$work/back" --from 1 --length 4400000000
tail -c +2 "$work/image" | head -c 4400000000 | cmp - "$work/back"
rm "$work/back"

"$PROGRAM" compress "$work/image" "$work/image.dmc" --segment 4294967296
printf ruin | dd of="$work/image.dmc" conv=notrunc 2> /dev/null
code=0
"$PROGRAM" salvage "$work/image.dmc" "$work/back" 2> "$work/losses" || code=$?
[ $code -eq 3 ] && [ "$(cat "$work/losses")" = "dmc: lost 4294967296 bytes at 0" ] ||
  { echo "code $code: $(cat "$work/losses")"; exit 1; }
cmp -i 4294967296 "$work/image" "$work/back"
