#!/bin/sh
# Checks that the built program shares its files with the group and nobody else, whatever the umask.
set -eu

for mask in 077 000; do
  umask $mask
  export RIDES_DIR=village-$mask
  "$PROGRAM" init
  "$PROGRAM" add-driver ann --phone 01 --seats 3
  "$PROGRAM" free ann 2999-01-08 09:00-17:00
  "$PROGRAM" request 2999-01-08 10:00-11:00 --passenger Jago --phone 07 --from Zennor --to Truro
  test "$(stat -c %a "$RIDES_DIR" "$RIDES_DIR/outbox" "$RIDES_DIR/outbox/ann" | uniq)" = 770
  test "$(stat -c %a "$RIDES_DIR/scheme.json" "$RIDES_DIR"/outbox/ann/* | uniq)" = 660
done
