#!/bin/sh
# Has the built program, $PROGRAM, salvage real files, to every kind of output.
set -eu

fail() { echo "$1"; exit 1; }

# Runs a salvage, which has to end with this code and these messages.
expect() {
  code=0
  eval "\"\$PROGRAM\" salvage $1" 2> err || code=$?
  [ $code -eq "$2" ] && [ "$(cat err)" = "$3" ] || fail "salvage $1: code $code: $(cat err)"
}

ruin() { dd if=/dev/zero of="$1" bs=1 seek="$2" count="$3" conv=notrunc 2> /dev/null; }

# Each segment of noise takes 131,072 + 40 + 4 * 9 bytes. The original holds a compressed file.
head -c 500000 /dev/urandom | "$PROGRAM" compress - original --segment 1
"$PROGRAM" compress original good.dmc --segment 131072
cp good.dmc bad.dmc
ruin bad.dmc 0 100
ruin bad.dmc $((2 * 131148 + 70000)) 100
chmod 640 bad.dmc

{
  head -c 131072 /dev/zero
  tail -c +131073 original | head -c 196608
  head -c 65536 /dev/zero
  tail -c +393217 original
} > rest
losses='dmc: lost 131072 bytes at 0
dmc: lost 65536 bytes at 327680'

expect 'good.dmc whole' 0 ''
cmp whole original

ln -s target link
for way in 'bad.dmc out' '- out < bad.dmc' 'bad.dmc - > out' 'bad.dmc /dev/stdout > out' \
    'bad.dmc /dev/fd/3 3> out'; do
  rm -f out
  expect "$way" 3 "$losses"
  cmp out rest
done
if [ -e /proc/self/fd/1 ]; then
  expect 'bad.dmc /proc/self/fd/1 > out' 3 "$losses"
  cmp out rest
fi
expect 'bad.dmc /dev/null' 3 "$losses"
expect 'bad.dmc link' 3 "$losses"
[ -L link ] && cmp target rest && [ "$(stat -c %a target)" = 640 ] || fail "a link wasn't followed"

mkfifo pipe
cmp pipe rest &
cat bad.dmc | expect '- pipe' 3 "$losses"
wait $!

head -c 450000 bad.dmc | expect '- short' 3 "$losses
dmc: lost everything from 425984"
head -c 425984 rest | cmp - short

for output in whole link bad.dmc; do
  expect "bad.dmc $output" 2 "dmc: \"$output\": it already exists"
done
expect 'bad.dmc - >> bad.dmc' 2 'dmc: the output is the same file as the input'
cmp whole original

mkdir stopped
code=0
timeout --preserve-status 1 "$PROGRAM" salvage /dev/zero stopped/out || code=$?
[ "$code" -eq 143 ] && [ -z "$(ls -A stopped)" ] || fail "a signal left $(ls -A stopped), with code $code"

# A signal stops the filling of a hole too. This file's first segment is 64 MiB of zeros.
truncate -s 65M zeros
"$PROGRAM" compress zeros zeros.dmc --segment 67108864
ruin zeros.dmc 0 1
"$PROGRAM" salvage zeros.dmc pipe 2> /dev/null &
written=$({ head -c 1 > /dev/null; kill $!; wc -c; } < pipe)
wait $! || [ $? -eq 143 ] && [ "$written" -lt 60000000 ] || fail "$written bytes came after a signal"
