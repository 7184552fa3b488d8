#!/bin/sh
# Checks that the built program, $PROGRAM, never writes to the file that it's reading.
set -eu

status=0
complain() { echo "$1"; status=1; }

seq 100000 > compress.in
"$PROGRAM" compress compress.in decompress.in
ln -s file link

# Runs a command on `file`, however the rest of the line names it, and sets `code`.
try() {
  rm -f file twin other
  cp "$1.in" file
  ln file twin
  code=0
  eval "\"\$PROGRAM\" $*" 2> err || code=$?
}

for command in compress decompress; do
  if [ $command = compress ]; then expected=decompress.in; else expected=compress.in; fi
  for input in file link twin '- < file' '- <> file' '/dev/stdin < file' '/dev/fd/3 3< file'; do
    for output in '' '- >>' '- 1<>' '/dev/stdout >>' '/dev/fd/4 4>>'; do
      try $command "$input" "$output" file
      [ $code -eq 2 ] && cmp -s file $command.in &&
        [ "$(cat err)" = "dmc: the output is the same file as the input" ] ||
        complain "wasn't refused: $command $input $output file"

      try $command "$input" "$output" other
      [ $code -eq 0 ] && cmp -s file $command.in && cmp -s other $expected ||
        complain "didn't work: $command $input $output other: $(cat err)"
    done
  done
done

seq 1000 > report.in
for redirection in 'file >> file' '- < file 1<> file'; do
  try report "$redirection"
  [ $code -eq 2 ] && cmp -s file report.in || complain "wasn't refused: report $redirection"
done

# The two streams may be one device, as on a terminal, and may be files that have no name.
"$PROGRAM" compress - - < /dev/null > /dev/null || complain "one device for both was refused"
{ rm file other; "$PROGRAM" compress - -; } < file > other || complain "unnamed files were refused"

exit $status
