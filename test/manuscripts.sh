#!/bin/sh
# Runs the built program on each case in testdata/manuscripts, and compares all that it prints or saves.
#
# A case is a file NAME.expected, in a folder with the mail and any family list. Its first line is the
# command, such as "$ untangle m.mbox --years 2004", and the rest is the output.
set -eu

for expected in "$(dirname "$0")"/../testdata/manuscripts/*/*.expected; do
  echo "$expected"
  rm -rf case saved
  cp -R "$(dirname "$expected")" case
  arguments=$(sed -n '1s/^\$ untangle //p' "$expected")
  (cd case && "$PROGRAM" $arguments > ../printed && "$PROGRAM" $arguments --out ../saved)
  sed 1d "$expected" | diff - printed
  sed 1d "$expected" | diff - saved
done
