#!/bin/sh
# Runs the built program, $PROGRAM, on the examples. It starts in an empty folder.
set -eu
examples=$(dirname "$0")/../examples

for name in en de ja; do
  "$PROGRAM" build "$examples/$name.txt" -o "$name.img"
  "$PROGRAM" show "$name.img" > "$name.txt"
  "$PROGRAM" build "$name.txt" -o again.img
  cmp "$name.img" again.img
done

"$PROGRAM" factor en.img de.img ja.img -o out
for name in en de ja; do
  "$PROGRAM" verify "$name.img" "out/$name.img" --base out/base.img
done

# Put back together from its listing, an edition factors to the same bytes again.
mkdir rebuilt
"$PROGRAM" show out/ja.img --base out/base.img > ja.txt
"$PROGRAM" build ja.txt -o rebuilt/ja.img
"$PROGRAM" factor en.img de.img rebuilt/ja.img -o again
diff -r out again

# A file that's too large to be an image is refused as that. This one takes no room on the disk.
dd if=/dev/null of=disk.img bs=1048576 seek=4096 2> /dev/null
echo "editions: disk.img: an image has to be smaller than 4 GiB" > expected
for command in "show disk.img" "factor en.img disk.img -o no" "verify en.img out/en.img -b disk.img"
do
  status=0
  "$PROGRAM" $command 2> message || status=$?
  diff expected message
  [ $status = 1 ]
done
rm disk.img

# Runs the program, which has to exit with this code and have these words in its message.
refused() {
  code=$1 words=$2 status=0
  shift 2
  "$PROGRAM" "$@" 2> message || status=$?
  grep -F "$words" message > /dev/null
  [ $status = "$code" ]
}

# An input may come from a pipe, but not from a killed run's leftovers, even by a descriptor.
cat en.img | "$PROGRAM" factor /dev/stdin --keep out/base.img -o piped
cmp piped/stdin out/en.img
cat out/base.img | "$PROGRAM" factor en.img --keep /dev/stdin -o piped-base
cmp piped-base/en.img out/en.img
cat "$examples/en.txt" | "$PROGRAM" build /dev/stdin -o piped.img
cmp piped.img en.img
mkdir .partial-tree-of-no
cp en.img .partial-tree-of-no
refused 2 "copy it out first" factor /dev/stdin -o no < .partial-tree-of-no/en.img
(cd .partial-tree-of-no && refused 2 "copy it out first" factor en.img -o ../no)

# build still writes to a device, but not over a base that a descriptor leads to.
"$PROGRAM" build "$examples/en.txt" -o /dev/null
"$PROGRAM" build "$examples/en.txt" -o /dev/stdout | cmp - en.img
"$PROGRAM" build "$examples/en.txt" -o /dev/stdout > twice.img
"$PROGRAM" build "$examples/en.txt" -o /dev/stdout >> twice.img
cat en.img en.img | cmp - twice.img
refused 2 "this is a base" build "$examples/en.txt" -o /dev/stdout >> out/base.img
refused 2 "this is an edition" build "$examples/en.txt" -o /dev/fd/3 3<> out/en.img
diff -r out again
mkfifo pipe
refused 3 "it's a pipe" build "$examples/en.txt" -o pipe

# Output that's lost is a failure, though the folder has been saved by then.
if [ -c /dev/full ]; then
  for command in "show en.img" "factor en.img de.img ja.img -o saved"; do
    status=0
    "$PROGRAM" $command > /dev/full 2> message || status=$?
    [ $status = 3 ]
  done
  diff -r out saved
fi
