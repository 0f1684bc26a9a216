#!/bin/sh
# Runs the built program on each mailbox in testdata/manuscripts, and compares all that it prints.
set -eu

for mailbox in "$(dirname "$0")"/../testdata/manuscripts/*.mbox; do
  cp "$mailbox" m.mbox
  "$PROGRAM" m.mbox > printed
  diff "${mailbox%.mbox}.txt" printed
done
