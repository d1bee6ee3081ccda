#!/bin/sh
# Tries the built program, $PROGRAM, on a real system: round trips of the examples, and then what
# the simulated machine lacks, which is a 4 GiB file, pipes, devices, open descriptors and lost
# output. It starts in an empty folder.
set -eu
examples=$(dirname "$0")/../examples

# Runs the program, which has to exit with this code and give just this message.
refused() {
  code=$1 expected=$2 status=0
  shift 2
  "$PROGRAM" "$@" 2> message || status=$?
  echo "editions: $expected" | diff - message >&2
  [ $status = "$code" ]
}

# An image's listing builds the same image again.
for name in en de ja; do
  "$PROGRAM" build "$examples/$name.txt" -o "$name.img"
  "$PROGRAM" show "$name.img" > "$name.txt"
  "$PROGRAM" build "$name.txt" -o again.img
  cmp "$name.img" again.img
done

"$PROGRAM" factor en.img de.img ja.img -o out
for name in en de ja; do
  "$PROGRAM" verify "$name.img" "out/$name.img" --base out/base.img
done

# Put back together from its listing, an edition factors to the same bytes again.
mkdir rebuilt
"$PROGRAM" show out/ja.img --base out/base.img > ja.txt
"$PROGRAM" build ja.txt -o rebuilt/ja.img
"$PROGRAM" factor en.img de.img rebuilt/ja.img -o again
diff -r out again

# A file that's too large to be an image is refused as that. This one takes no room on the disk.
dd if=/dev/null of=disk.img bs=1048576 seek=4096 2> /dev/null
too_large="disk.img: an image has to be smaller than 4 GiB"
refused 1 "$too_large" show disk.img
refused 1 "$too_large" factor en.img disk.img -o no
refused 1 "$too_large" verify en.img out/en.img -b disk.img
rm disk.img

# An input may come from a pipe, but not from a killed run's leftovers, even by a descriptor.
cat en.img | "$PROGRAM" factor /dev/stdin --keep out/base.img -o piped
cmp piped/stdin out/en.img
cat out/base.img | "$PROGRAM" factor en.img --keep /dev/stdin -o piped-base
cmp piped-base/en.img out/en.img
cat "$examples/en.txt" | "$PROGRAM" build /dev/stdin -o piped.img
cmp piped.img en.img
mkdir .partial-tree-of-no
cp en.img .partial-tree-of-no
leftover="this is among the leftovers of an unfinished save, so copy it out first"
refused 2 "/dev/stdin: $leftover" factor /dev/stdin -o no < .partial-tree-of-no/en.img
(cd .partial-tree-of-no && refused 2 "en.img: $leftover" factor en.img -o ../no)

# build writes to a device, but not over a base that a descriptor leads to.
"$PROGRAM" build "$examples/en.txt" -o /dev/null
"$PROGRAM" build "$examples/en.txt" -o /dev/stdout | cmp - en.img
"$PROGRAM" build "$examples/en.txt" -o /dev/stdout > twice.img
"$PROGRAM" build "$examples/en.txt" -o /dev/stdout >> twice.img
cat en.img en.img | cmp - twice.img
stays="so it won't be replaced"
refused 2 "/dev/stdout: this is a base, $stays" \
  build "$examples/en.txt" -o /dev/stdout >> out/base.img
refused 2 "/dev/fd/3: this is an edition, $stays" \
  build "$examples/en.txt" -o /dev/fd/3 3<> out/en.img
diff -r out again
mkfifo pipe
refused 3 "pipe: it's a pipe, a socket or a device that can't be used here" \
  build "$examples/en.txt" -o pipe

# Output that's lost is a failure, though the folder has been saved by then.
if [ -c /dev/full ]; then
  lost="standard output: the disk is full"
  refused 3 "$lost" show en.img > /dev/full
  refused 3 "$lost" factor en.img de.img ja.img -o saved > /dev/full
  diff -r out saved
fi
