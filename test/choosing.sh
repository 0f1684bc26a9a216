#!/bin/sh
# Runs the built program with the options that choose letters, and compares all that it prints.
set -eu
cases=$(dirname "$0")/../testdata/choosing

# Expects this output for this mailbox and these options, whether it's printed or saved.
gives() {
  cp "$cases/$1.mbox" m.mbox
  expected=$cases/$1-$2.txt
  shift 2
  rm -f saved
  "$PROGRAM" m.mbox "$@" > printed
  "$PROGRAM" m.mbox "$@" --out saved
  diff "$expected" printed
  diff "$expected" saved
}

gives shops people --people
gives piano years --years 2004-2005
gives farm years --years 2010
