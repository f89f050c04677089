#!/bin/sh
# Runs README.md's example as it's shown, from top to bottom.
set -eu

sed -n '/^```sh$/,/^```$/p' "$(dirname "$0")/../README.md" | sed '/^```/d' >example.sh
ln -s "$PROGRAM" rides
PATH="$PWD:$PATH" TMPDIR=$PWD sh -eu example.sh >output

grep -q 'Can you drive ride 1?' output
grep -q 'Try bob (01736 000002): not listed as free' output
test "$(sed -n '/^Day sheet/,$p' output | grep -c 'bob (01736 000002)$')" = 2
