#!/bin/sh
# Logs and compares a scene far larger than a real one: 2 takes of 250 lines, with 200 props logged
# on every line, which is 100,000 entries. In take 2, one prop is wrong on every tenth line.
set -eu

others=$(seq -f 'prop%g=on:table' 199)
for line in $(seq 250); do
  if [ $((line % 10)) = 0 ]; then hand=right; else hand=left; fi
  "$PROGRAM" shoot log 1 1 "$line" cup=left $others > /dev/null
  "$PROGRAM" shoot log 1 2 "$line" cup=$hand $others > /dev/null
done

test "$("$PROGRAM" shoot show 1 | wc -l)" -eq 100001

for line in $(seq 10 10 250); do
  echo "$((line - 9))-$((line - 1)) match"
  echo "$line differ cup (left / right)"
done | sed '$s/^250/250-end/' > expected
"$PROGRAM" shoot compare 1 1 2 | tr -s ' ' | diff expected -

# Another take has 5,000 props that these two never log. They change no row, and each gets a note.
"$PROGRAM" shoot log 1 3 1 $(seq -f 'extra%04g=left' 5000) > /dev/null
seq -f 'note: extra%04g is not logged in either take' 5000 >> expected
"$PROGRAM" shoot compare 1 1 2 | tr -s ' ' | diff expected -
