#!/bin/sh
# Runs the built program with the options that choose letters, and compares all that it prints.
set -eu
cases=$(dirname "$0")/../testdata/choosing

# Expects this output for this mailbox and these options, whether it's printed or saved.
gives() {
  cp "$cases/$1.mbox" m.mbox
  expected=$cases/$1-$2.txt
  shift 2
  rm -f saved
  "$PROGRAM" m.mbox "$@" > printed
  "$PROGRAM" m.mbox "$@" --out saved
  diff "$expected" printed
  diff "$expected" saved
}

gives shops people --people
gives piano years --years 2004-2005
gives farm years --years 2010

cat > family.txt <<'LIST'
# The family
ann@example.org Ann # 7 messages, 2003-2004

mom@example.org Mom
mhale41@old.example Mom
BOB@example.org Uncle Bob
LIST
gives shops family --family family.txt

printf 'mom@example.org Mom\r\nann@example.org Ann\r\nbob@example.org\r\n' > family.txt
gives clinic family --family family.txt
gives farm both --family family.txt --years 2004

gives thanks words --min-words 5
gives snow words --min-words 6
gives inline words --min-words 6
gives baby words --min-words 10
gives house words --min-words 1

printf 'mom@example.org Mom\nann@example.org Ann\n' > family.txt
gives office all --min-words 5 --family family.txt --years 2004
