#!/bin/sh
# Checks that the built program shares its files with the group and nobody else, whatever the umask.
set -eu

for mask in 077 000; do
  umask $mask
  export RIDES_DIR=village-$mask
  "$PROGRAM" init
  "$PROGRAM" add-driver ann --phone 01 --seats 3
  test "$(stat -c %a "$RIDES_DIR")" = 770
  test "$(stat -c %a "$RIDES_DIR/scheme.json")" = 660
done
