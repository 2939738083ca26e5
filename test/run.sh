#!/bin/sh
# Runs the built program, $PROGRAM, on a real disk.
set -eu

# Writers that start together wait their turn, and every entry is kept.
writers=
for line in $(seq 30); do
  "$PROGRAM" shoot log 12 1 "$line" cup=left > /dev/null &
  writers="$writers $!"
done
for writer in $writers; do wait "$writer"; done
test "$("$PROGRAM" shoot show 12 1 | grep -c cup)" = 30

# Writers that are killed at different moments lose nothing that they confirmed.
for line in $(seq 100); do
  timeout -s KILL "0.00$((line % 9 + 1))" "$PROGRAM" shoot log 13 1 "$line" key=left >> confirmed || true
done 2> /dev/null
"$PROGRAM" shoot log 13 1 101 key=left >> confirmed
"$PROGRAM" shoot show 13 > shown
for line in $(sed 's/.*line \([0-9]*\):.*/\1/' confirmed); do
  grep -q "^1 *$line  *key" shown || { echo "line $line was confirmed and lost"; exit 1; }
done
