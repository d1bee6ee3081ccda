#!/bin/sh
# Runs the built program, $PROGRAM, on the examples. It starts in an empty folder.
set -eu
examples=$(dirname "$0")/../examples

for name in en de ja; do
  "$PROGRAM" build "$examples/$name.txt" -o "$name.img"
  "$PROGRAM" show "$name.img" > "$name.txt"
  "$PROGRAM" build "$name.txt" -o again.img
  cmp "$name.img" again.img
done
