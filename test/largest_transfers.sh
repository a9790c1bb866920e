#!/bin/sh
# Runs the built program, $PROGRAM, on the largest transfers. It starts in an empty folder.
set -eu

# These are 32,768 characters with no short period, which fill the machine's memory.
memory=$(seq 1 9999 | tr -d '\n' | head -c 32768)

# repeat COUNT LINE... prints the lines, in order, that many times.
repeat() {
  count=$1
  shift
  yes "$(printf '%s\n' "$@")" | head -n "$((count * $#))"
}

# A print of all memory retreats after every byte.
{
  echo "text all 0 \"$memory\""
  printf 'task a\nset cnt=#all\nprint\nend\n'
  repeat 32768 'run 1' 'show a'
  printf 'run\npaper\n'
} > print.ops
"$PROGRAM" print.ops > out
test "$(grep -c RETREATS out)" = 32767
test "$(tail -n 1 out)" = "        | $memory"

# A copy moves all memory down a byte, so that one which was moved twice would show. It retreats
# after every tick.
{
  echo "text all 0 \"$memory\""
  printf 'task a\nset src=1 cnt=32767\ncopy\nset src=0 cnt=32767\nprint\nend\n'
  repeat 4096 'run 1' 'show a'
  printf 'run\npaper\n'
} > copy.ops
"$PROGRAM" copy.ops > out
test "$(grep -c RETREATS out)" = 4095
test "$(tail -n 1 out)" = "        | ${memory#?}"

# A read of all memory is typed a key at a time, and retreats by itself after each.
{
  printf 'task a\nset cnt=32768\nread\nmeasure\nprint\nend\n'
  echo "$memory" | fold -w 1 | awk '{ print "type \"" $0 "\"\nrun" }'
  printf 'paper\n'
} > read.ops
"$PROGRAM" read.ops > out
test "$(grep -c RETREATS out)" = 32767
test "$(tail -n 1 out)" = "        | $memory"

# A read of all memory has the echo switch changed after every key, so every other key is echoed.
{
  printf 'task a\nset cnt=32768\nread\nmeasure\nprint\nend\n'
  printf 'type "%s"\nrun 1\n' "$memory"
  repeat 16384 'echo on' 'run 1' 'echo off' 'run 1'
  printf 'run\npaper\n'
} > switch.ops
"$PROGRAM" switch.ops > out
test "$(grep -c RETREATS out)" = 32767
test "$(tail -n 1 out)" = "        | $(echo "$memory" | sed 's/\(.\)./\1/g')$memory"

# One console line types a million keys, which are read and printed a thousand at a time.
keys=$(seq 1 199999 | tr -d '\n' | head -c 1000000)
printf 'task a\nset src=0 dst=0 cnt=1000\nread\nmeasure\nprint\njump 0\nend\n' > reprint.ops
printf 'type "%sEND"\nrun\npaper\n' "$keys" | "$PROGRAM" reprint.ops --console > out
test "$(grep -c 'got "END"' out)" = 1
test "$(tail -n 1 out)" = "        | $keys"
