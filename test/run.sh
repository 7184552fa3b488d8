#!/bin/sh
# Runs the built program, $PROGRAM, on real files and pipes. It starts in an empty folder.
set -eu
export STET_CORES=4

fail() { echo "$1"; exit 1; }
size() { wc -c < "$1"; }

# Compresses and restores a file. Further arguments are options.
round_trip() {
  name=$1
  shift
  "$PROGRAM" compress "$name" "$name.dmc" "$@"
  "$PROGRAM" decompress "$name.dmc" back
  cmp "$name" back
}

: > empty
round_trip empty

cp "$PROGRAM" binary
round_trip binary
[ "$(size binary.dmc)" -lt $(($(size binary) * 2 / 3)) ] || fail "machine code hardly shrank"

head -c 4000000 /dev/zero > zeros
round_trip zeros
[ "$(size zeros.dmc)" -lt 4000 ] || fail "zeros should shrink a thousandfold"

# Noise grows by just the header, and nine bytes for each of its 65 blocks.
head -c 2097152 /dev/urandom > noise
round_trip noise
[ "$(size noise.dmc)" -eq $((2097152 + 16 + 65 * 9)) ] || fail "noise grew too much"

seq 1000000 > numbers
cat noise numbers binary zeros noise binary > mixed
round_trip mixed
round_trip mixed --states 70000 --window 1000
"$PROGRAM" report mixed --states 70000 --window 1000 | tail -n 1 | tr -d , > summary
grep -q "in $(size mixed.dmc) bytes out .* [0-9]\{2,\} resets" summary ||
  fail "expected the file's size and ten resets or more: $(cat summary)"

round_trip binary --states 268435456 --window 65535 --route 1 --others 1
round_trip binary --states 65280 --window 1 --route 32 --others 32

# A pipe is compressed by one core, and a file by a race of several, to the same bytes.
cat numbers | "$PROGRAM" compress - - | "$PROGRAM" decompress - - | cmp - numbers
cat mixed | "$PROGRAM" compress - - --states 70000 --window 1000 | cmp - mixed.dmc

# The report is the same too, row for row.
rows() { "$PROGRAM" report "$1" --states 70000 --window 1000 --every 1; }
rows mixed > raced
cat mixed | rows - | cmp - raced

# Damage near the end of a file of several parts leaves the earlier output, and nothing beside it.
mkdir spoiled
echo precious > spoiled/kept
cp mixed.dmc damaged.dmc
printf 'damaged!' | dd of=damaged.dmc bs=1 seek=$(($(size mixed.dmc) - 5000)) conv=notrunc 2> /dev/null
code=0
"$PROGRAM" decompress damaged.dmc spoiled/kept 2> err || code=$?
[ "$code" -eq 1 ] && [ "$(cat spoiled/kept)" = precious ] && [ "$(ls -A spoiled)" = kept ] ||
  fail "a damaged part wasn't refused cleanly: $(cat err)"

# A file is restored in parts, on several cores, unless its output has to be written in order.
seq 20000 > few
round_trip few
"$PROGRAM" decompress few.dmc /dev/stdout | cmp - few
"$PROGRAM" decompress few.dmc /dev/null
"$PROGRAM" decompress few.dmc /dev/stdout > redirected
cmp redirected few
"$PROGRAM" decompress few.dmc /dev/fd/3 3> third
cmp third few
ln -s target link
"$PROGRAM" decompress few.dmc link
[ -L link ] && cmp target few || fail "a link wasn't followed"
mkfifo pipe
cmp pipe few &
"$PROGRAM" decompress few.dmc pipe
wait $!

code=0
head -c 5000 binary.dmc | "$PROGRAM" decompress - lost 2> err || code=$?
[ "$code" -eq 1 ] && [ ! -e lost ] || fail "a short file wasn't refused cleanly: $(cat err)"

mkdir stopped
truncate -s 20G sparse
for endless in /dev/zero sparse; do
  code=0
  timeout --preserve-status 1 "$PROGRAM" compress "$endless" stopped/endless || code=$?
  [ "$code" -eq 143 ] && [ -z "$(ls -A stopped)" ] || fail "a signal left $(ls -A stopped), with code $code"
done
rm sparse

"$PROGRAM" report numbers --every 1 2> err | head -n 1 > /dev/null
"$PROGRAM" compress noise - 2>> err | head -c 1 > /dev/null
"$PROGRAM" compress mixed - 2>> err | head -c 1 > /dev/null
[ ! -s err ] || fail "a closed pipe wasn't quiet: $(cat err)"
