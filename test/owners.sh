#!/bin/sh
# Gives the built program, $PROGRAM, empty folders of each group, in parents that pass their group
# on and parents that don't. A folder is taken just when a new one there has its owner and group.
set -eu
mine=$(id -g)
other=$(id -G | tr ' ' '\n' | grep -vx "$mine" | head -n 1)
if [ "$(id -u)" = 0 ]; then other=55; fi
if [ -z "$other" ]; then
  echo "skipped: this user has only one group"
  exit 0
fi

hands() { ls -dn "$1" | awk '{ print $3, $4 }'; }

"$PROGRAM" build "$(dirname "$0")/../examples/en.txt" -o en.img
for parent_group in "$mine" "$other"; do
  for parent_bit in g-s g+s; do
    for group in "$mine" "$other"; do
      for out in parent/out parent/out/; do
        mkdir parent
        chgrp "$parent_group" parent
        chmod "$parent_bit" parent
        mkdir parent/new parent/out
        chgrp "$group" parent/out
        chmod 2750 parent/out
        before=$(hands parent/out)

        status=0
        "$PROGRAM" factor en.img -o "$out" > /dev/null 2> message || status=$?
        [ "$(hands parent/out)" = "$before" ]
        if [ "$(hands parent/new)" = "$before" ]; then
          [ $status = 0 ]
          [ "$(hands parent/out/en.img)" = "$before" ]
        else
          [ $status = 3 ]
          grep -F "owner and group, so name a new folder" message > /dev/null
          rmdir parent/out
        fi
        rm -r parent
      done
    done
  done
done
