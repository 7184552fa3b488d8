#!/bin/sh
# Checks that the built program, $PROGRAM, never writes to the file that it's reading.
set -eu

status=0
complain() { echo "$1"; status=1; }

seq 100000 > compress.in
"$PROGRAM" compress compress.in decompress.in
cp decompress.in salvage.in
seq 1000 > report.in
"$PROGRAM" report report.in > rows
ln -s file link

# Runs a command on `file`, however the rest of the line names it, and sets `code`.
try() {
  rm -f file twin other
  cp "$1.in" file
  ln file twin
  code=0
  eval "\"\$PROGRAM\" $*" 2> err || code=$?
}

for command in compress decompress salvage report; do
  # These are the ways to send the command's output to a file. A salvage refuses any that's named.
  case $command in
    compress) expected=decompress.in; set -- '' '- >>' '- 1<>' '/dev/stdout >>' '/dev/fd/4 4>>' ;;
    decompress) expected=compress.in; set -- '' '- >>' '- 1<>' '/dev/stdout >>' '/dev/fd/4 4>>' ;;
    salvage) expected=compress.in; set -- '- >>' '- 1<>' '/dev/stdout >>' '/dev/fd/4 4>>' ;;
    report) expected=rows; set -- '>>' '1<>' ;;
  esac

  for input in file link twin '- < file' '- <> file' '/dev/stdin < file' '/dev/fd/3 3< file'; do
    for output in "$@"; do
      try $command "$input" "$output" file
      [ $code -eq 2 ] && cmp -s file $command.in &&
        [ "$(cat err)" = "dmc: the output is the same file as the input" ] ||
        complain "wasn't refused: $command $input $output file"

      try $command "$input" "$output" other
      [ $code -eq 0 ] && cmp -s file $command.in && cmp -s other $expected ||
        complain "didn't work: $command $input $output other: $(cat err)"
    done
  done
done

# The two streams may be one device, as on a terminal, and may be files that have no name.
"$PROGRAM" compress - - < /dev/null > /dev/null || complain "one device for both was refused"
{ rm file other; "$PROGRAM" compress - -; } < file > other || complain "unnamed files were refused"

exit $status
