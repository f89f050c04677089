#!/bin/sh
# Plants a real symbolic link at each name that the built program reads or writes.
set -eu

exits_with() {
  wanted=$1
  shift
  code=0
  "$PROGRAM" "$@" >output 2>&1 || code=$?
  test "$code" = "$wanted" || { echo "$RIDES_DIR: $* gave $code, not $wanted"; cat output; exit 1; }
}

# Makes a scheme in which the next request is offered to ann. Each link leads to something that the
# program would be allowed to write, so that only its being a link stands in the way.
set_up() {
  export RIDES_DIR="village-$1"
  exits_with 0 init
  exits_with 0 add-driver ann --phone 01 --seats 3
  exits_with 0 free ann 2999-01-08 09:00-17:00
  mkdir "$RIDES_DIR/other"
  echo untouched >"$RIDES_DIR/other/file"
}

request="request 2999-01-08 10:00-11:00 --passenger Jago --phone 07 --from Zennor --to Truro"

# A link on the way to a letter delays it, until the link is removed.
check_outbox() {
  set_up "$1"
  link=$RIDES_DIR/$2
  mkdir -p "$(dirname "$link")"
  ln -s "$3" "$link"
  test -e "$link"

  exits_with 4 $request
  grep -q "symbolic link" output
  test -L "$link"
  test "$(ls -A "$RIDES_DIR/other")" = file
  test "$(cat "$RIDES_DIR/other/file")" = untouched

  rm "$link"
  exits_with 0 expire
  grep -q "Can you drive ride 1?" "$RIDES_DIR"/outbox/ann/*
}

check_outbox outboxes outbox other
check_outbox outbox outbox/ann ../other
check_outbox letter outbox/ann/00000001-ride-1-offer.txt ../../other/file

# The scheme isn't read or saved through a link.
set_up scheme
cp "$RIDES_DIR/scheme.json" before.json
mv "$RIDES_DIR/scheme.json" "$RIDES_DIR/other/scheme.json"
ln -s other/scheme.json "$RIDES_DIR/scheme.json"
exits_with 3 drivers
exits_with 3 $request
grep -q "symbolic link" output
cmp before.json "$RIDES_DIR/other/scheme.json"

# Nor is one set up through a link that leads nowhere yet.
rm "$RIDES_DIR/other/scheme.json"
exits_with 1 init
test ! -e "$RIDES_DIR/other/scheme.json"

# The folder itself may be a link, since a coordinator named it.
set_up real
ln -s "$RIDES_DIR" shortcut
exits_with 0 --dir shortcut $request
test -f "$RIDES_DIR/outbox/ann/00000001-ride-1-offer.txt"
