#!/bin/sh
# Runs README.md's examples in order. Each command in an sh block has to succeed, and a text block is
# what the command before it has to print.
set -eu

cuts() { "$PROGRAM" "$@"; }

block=
while IFS= read -r line; do
  case "$block $line" in
    ' ```sh') block=commands ;;
    ' ```text') block=output; : > expected ;;
    'commands ```') block= ;;
    'output ```') block=; diff expected printed ;;
    commands*) eval "$line" < /dev/null > printed ;;
    output*) printf '%s\n' "$line" >> expected ;;
  esac
done < "$(dirname "$0")/../README.md"

# This fails if no example was found.
test -s expected
