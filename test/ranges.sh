#!/bin/sh
# Runs the built program, $PROGRAM, on real files and pipes with --from and --length.
set -eu

fail() { echo "$1"; exit 1; }

head -c 500000 /dev/urandom > noise
seq 100000 > numbers
cat noise numbers "$PROGRAM" > mixed
truncate -s 3000000 mixed

for options in '--states 70000' '--segment 300000' '--segment 700000 --states 70000 --window 1000'
do
  "$PROGRAM" compress mixed mixed.dmc $options
  for range in '0 512' '600001 1500000' '2999000 5000'; do
    set -- $range
    tail -c +$(($1 + 1)) mixed | head -c "$2" > expected
    for cores in 1 4; do
      STET_CORES=$cores "$PROGRAM" decompress mixed.dmc back --from "$1" --length "$2"
      cmp back expected
    done
    "$PROGRAM" decompress mixed.dmc - --from "$1" --length "$2" | cmp - expected
    cat mixed.dmc | "$PROGRAM" decompress - - --from "$1" --length "$2" | cmp - expected
  done
done

# Prints the processor time that a decompress takes, which other work on the machine hardly changes.
milliseconds() {
  python3 - "$PROGRAM" decompress "$@" << 'END'
import os, subprocess, sys
subprocess.run(sys.argv[1:], stdout=subprocess.PIPE, check=True)
print(round(1000 * (os.times().children_user + os.times().children_system)))
END
}

# Of 100 segments, a short range takes only a small share of the time, wherever it lies.
seq 4000000 | head -c $((100 * 262144)) > long
"$PROGRAM" compress long long.dmc --segment 262144 --states 300000
all=$(milliseconds long.dmc -)
for from in 0 $((50 * 262144 - 500)) $((100 * 262144 - 1000)); do
  for output in - back; do
    taken=$(milliseconds long.dmc $output --from $from --length 1000)
    [ $((6 * taken)) -lt "$all" ] || fail "from $from to $output took $taken ms of $all"
  done
done
