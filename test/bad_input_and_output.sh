#!/bin/sh
# Runs the built program, $PROGRAM, with bad bytes at the console, and with a full disk. It starts
# in an empty folder.
set -eu

# A console line that isn't UTF-8 is a mistake, and the session goes on.
: > empty.ops
code=0
printf '\377\nlocks\n' | "$PROGRAM" empty.ops --console > out 2> err || code=$?
test "$code" = 1
test "$(cat err)" = "cleanstop: the line isn't UTF-8"
test "$(cat out)" = "$(printf '* locks\n     0  every lock is free')"

# Output that can't be written is reported.
if [ -w /dev/full ]; then
  printf 'task a\nset src=1 cnt=32767\ncopy\nend\nrun 9\nshow a\nrun\ndump 0 32768\n' > copy.ops
  code=0
  "$PROGRAM" copy.ops > /dev/full 2> err || code=$?
  test "$code" = 3
  grep -q 'the transcript is incomplete' err
fi
