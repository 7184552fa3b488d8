#!/bin/sh
# Checks the permissions of the files that the built program, $PROGRAM, writes.
set -eu
export STET_CORES=4
umask 022

status=0

# Checks a file's mode, and its group if one is given, as in 640:12.
expect() {
  found=$(stat -L -c %a:%g "$2")
  [ "$found" = "$1" ] || [ "${found%:*}" = "$1" ] || { echo "$2 is $found, not $1"; status=1; }
}

# Root may use any group, and others only one of their own.
if [ "$(id -u)" -eq 0 ]; then group=4321; else group=$(id -G | tr ' ' '\n' | tail -n 1); fi

echo secret > small
truncate -s 2000000 large  # With so few states as below, several cores race for this.
chgrp "$group" small large

for mask in 000 022 777; do
  for mode in 600 640 644 444 755 4755 2755 1755; do
    for input in small large; do
      chmod $mode $input
      name=$input.$mask.$mode
      (umask $mask; "$PROGRAM" compress $input $name.dmc --states 70000)
      (umask $mask; "$PROGRAM" decompress $name.dmc $name)
      for output in $name.dmc $name; do expect $((mode % 1000)):"$group" $output; done
      rm -f $name
    done
  done

  (umask $mask; "$PROGRAM" compress /dev/null device.$mask)
  expect 600 device.$mask
done

"$PROGRAM" compress small packed
for command in compress decompress; do
  mkdir $command
  cd $command
  cp ../packed in
  chmod 640 in

  "$PROGRAM" $command - redirected < in
  cat in | "$PROGRAM" $command - piped
  cat in | "$PROGRAM" $command /dev/stdin named_pipe
  for output in redirected piped named_pipe; do expect 600 $output; done

  ln -s in link_in
  ln -s target link_out
  "$PROGRAM" $command link_in link_out
  expect 640 target

  : > existing
  mkfifo pipe
  "$PROGRAM" $command in existing
  "$PROGRAM" $command in - > standard
  "$PROGRAM" $command in /dev/stdout > named_standard
  "$PROGRAM" $command in /dev/fd/3 3> third
  cat pipe > /dev/null &
  "$PROGRAM" $command in pipe
  wait
  for output in existing standard named_standard third pipe; do expect 644 $output; done
  cd ..
done

mkdir killed
truncate -s 20G sparse
"$PROGRAM" compress sparse killed/out &
for _ in $(seq 600); do [ -z "$(ls -A killed)" ] || break; sleep 0.1; done
kill -KILL $!
wait
expect 600 "killed/$(ls -A killed)"
rm sparse

exit $status
