#!/bin/sh
# Checks that the built program, $PROGRAM, refuses a file whose size changes while it's read.
set -eu

status=0
complain() { echo "$1"; status=1; }

head -c 300000 /dev/urandom > original
truncate -s 2000000 original

# With these options several cores race, and a report is long.
compress() { "$PROGRAM" compress "$1" - --states 70000 --window 512; }
compress_segments() { "$PROGRAM" compress "$1" - --window 512 --segment 500000; }
report() { "$PROGRAM" report "$1" --states 70000 --window 512 --every 1; }

named() { $1 file; }
redirected() { $1 - < file; }
redirected_both_ways() { $1 - <> file; }
partly_read() { { head -c 5 > /dev/null; $1 -; } < file; }
named_as_stream() { $1 /dev/stdin < file; }

grow() { echo more >> file; }
shrink() { truncate -s -1 file; }
move_and_grow() { mv file moved; cp original file; echo more >> moved; }
replace() { rm file; echo other > file; }

# Runs a command on `file`, given in some way, and makes a change once it has begun. The output is
# too long for the pipe, so the command can't have ended by then.
try() {
  cp original file
  echo 0 > code
  { $2 $1 2> err || echo $? > code; } | { dd bs=1 count=1 2> /dev/null; $3; cat; } > out
}

for cores in 1 4; do
  export STET_CORES=$cores
  for way in named redirected redirected_both_ways partly_read named_as_stream; do
    for change in grow shrink move_and_grow; do
      for command in compress compress_segments report; do
        case="$command, $way, $change, $cores cores"
        try $command $way $change
        [ "$(cat code)" -eq 2 ] && grep -q "changed size" err ||
          complain "$case: code $(cat code): $(cat err)"
        if [ $command = report ]; then
          ! grep -q "bytes in" out || complain "$case: there are totals"
        else
          [ "$("$PROGRAM" decompress out /dev/null 2>&1)" = "dmc: the file is cut short" ] ||
            complain "$case: what was written isn't refused"
        fi
      done
    done
  done

  # It's the file that counts, and not its name.
  try compress named replace
  [ "$(cat code)" -eq 0 ] && "$PROGRAM" decompress out - | cmp - original ||
    complain "a file that only lost its name didn't come back: $(cat err)"
done

# The stated sizes of these aren't their lengths.
for file in /proc/version /sys/devices/system/cpu/online; do
  [ -r $file ] || continue
  cat $file > expected
  compress $file | "$PROGRAM" decompress - - | cmp - expected || complain "$file didn't come back"
  "$PROGRAM" compress $file - --window 1 --segment 1 | "$PROGRAM" decompress - - | cmp - expected ||
    complain "$file didn't come back from segments"
  compress - < $file | "$PROGRAM" decompress - - | cmp - expected || complain "< $file didn't either"
done

exit $status
