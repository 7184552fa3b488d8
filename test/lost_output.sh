#!/bin/sh
# Checks that the built program, $PROGRAM, says why and exits with 2 when its output is lost.
set -eu
export STET_CORES=4

status=0

# Runs a command line, which has to fail with a message about the output that's named first.
expect_lost() {
  name=$1
  shift
  code=0
  eval "timeout 60 \"\$PROGRAM\" $*" 2> err || code=$?
  [ $code -eq 2 ] && [ "$(wc -l < err)" -eq 1 ] && grep -q "^dmc: \"$name\": " err ||
    { echo "$*: code $code: $(cat err)"; status=1; }
}

seq 300000 > numbers
"$PROGRAM" compress numbers packed

# A named pipe's reader leaves early. With so few states, several cores race.
mkfifo pipe
for command in 'compress numbers' 'compress --states 70000 numbers' 'decompress packed' \
    'salvage packed'; do
  head -c 1 pipe > /dev/null &
  expect_lost pipe "$command" pipe
  wait
done

# The disk is full. That has to stop the work, as the endless input shows.
: > empty
for input in empty numbers 'numbers --states 70000' 'numbers --segment 99999' /dev/zero; do
  expect_lost 'standard output' "compress $input - > /dev/full"
  expect_lost 'standard output' "report $input > /dev/full"
done
expect_lost 'standard output' 'decompress packed - > /dev/full'
expect_lost 'standard output' 'salvage packed - > /dev/full'

exit $status
