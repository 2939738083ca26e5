#!/bin/sh
# Merges two props in a scene far larger than a real one: 10 takes of 20 lines, with 500 props logged
# on every line, which is 100,000 entries. The mug is mistyped on every other line.
set -eu

others=$(seq -f 'prop%g=on:table' 499)
for line in $(seq 20); do
  if [ $((line % 2)) = 0 ]; then prop=mgu; else prop=mug; fi
  for take in $(seq 10); do
    "$PROGRAM" shoot log 1 "$take" "$line" "$prop=on:shelf $line" $others
  done
done > /dev/null

"$PROGRAM" shoot show 1 | sed s/mgu/mug/ > expected
{
  echo "renamed scene 1: mgu to mug, 100 entries"
  echo "note: mug was already tracked, so the two are now one prop"
  for take in $(seq 10); do
    for line in $(seq 2 2 20); do echo "note: take $take, line $line was mgu=on:shelf $line"; done
  done
} > confirmation
"$PROGRAM" shoot rename 1 mgu mug > printed
diff confirmation printed
"$PROGRAM" shoot show 1 | diff expected -
