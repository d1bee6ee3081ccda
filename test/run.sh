#!/bin/sh
# Runs the built program, $PROGRAM, on the examples. It starts in an empty folder.
set -eu
examples=$(dirname "$0")/../examples

for name in en de ja; do
  "$PROGRAM" build "$examples/$name.txt" -o "$name.img"
  "$PROGRAM" show "$name.img" > "$name.txt"
  "$PROGRAM" build "$name.txt" -o again.img
  cmp "$name.img" again.img
done

"$PROGRAM" factor en.img de.img ja.img -o out
for name in en de ja; do
  "$PROGRAM" verify "$name.img" "out/$name.img" --base out/base.img
done

# Put back together from its listing, an edition factors to the same bytes again.
mkdir rebuilt
"$PROGRAM" show out/ja.img --base out/base.img > ja.txt
"$PROGRAM" build ja.txt -o rebuilt/ja.img
"$PROGRAM" factor en.img de.img rebuilt/ja.img -o again
diff -r out again
