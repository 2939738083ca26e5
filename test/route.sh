#!/bin/sh
# Finds the longest route that 50 takes can need, in a scene of 5,000 entries, within a second.
set -eu

# Each take has 97 props that stay put, and a cup that matches the next take's on just one line.
for take in $(seq 50); do
  line=$((3 * take))
  "$PROGRAM" shoot log 1 "$take" "$line" "cup=on:shelf $take" $(seq -f 'prop%g=on:table' 97)
  "$PROGRAM" shoot log 1 "$take" $((line + 3)) "cup=on:shelf $((take + 1))"
  "$PROGRAM" shoot log 1 "$take" $((line + 4)) "cup=on:floor $take"
done > /dev/null
test "$("$PROGRAM" shoot show 1 | wc -l)" -eq 5001

for take in $(seq 49); do
  echo "$((3 * take + 3)) take $take to take $((take + 1))"
done > expected

# The limit is on processor time, so that a busy machine doesn't fail the test.
(ulimit -t 1; exec "$PROGRAM" shoot route 1 1 1 50 200) > found
tr -s ' ' < found | diff expected -
