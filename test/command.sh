#!/bin/sh
# Runs the built program, with the real Python, on real files.
set -eu

cat > inbox <<'MAIL'
From mom@example.org Wed Mar  3 10:00:00 2004
From: Mom <mom@example.org>
Date: Wed, 3 Mar 2004 10:00:00 -0500

It snowed.
MAIL
cp inbox original
mkdir -p sent/cur sent/new
printf 'From: Ann\nDate: Tue, 2 Mar 2004 10:00:00 -0500\n\nHow is the weather?\n' > sent/cur/1

"$PROGRAM" inbox sent > printed
"$PROGRAM" inbox sent --out saved
cmp printed saved
grep -qxF 'Letter 2: Wednesday, 3 March 2004' saved
grep -qxF '[Source: sent, file 1.]' saved

# A copy from Windows is the same message.
{ cat inbox; echo; } | sed 's/$/\r/' > windows
"$PROGRAM" inbox windows | grep -qxF '[Source: inbox, message 1; also windows, message 1.]'

: > empty
"$PROGRAM" empty | grep -qxF '0 letters.'

# Expects the program to fail with this code and message, and to print no manuscript.
refuses() {
  code=$1 message=$2
  shift 2
  status=0
  "$PROGRAM" "$@" > out 2> err || status=$?
  if [ "$status" != "$code" ] || [ -s out ] || ! grep -qF -- "$message" err; then
    echo "untangle $* exited with $status: $(cat err)"
    exit 1
  fi
}

ln -s inbox link
ln inbox twin
ln -s sent/cur/2 unsent
refuses 1 'would change the mailbox' inbox --out inbox
refuses 1 'would change the mailbox' inbox --out link
refuses 1 'would change the mailbox' inbox --out twin
refuses 1 'would change the mailbox' inbox sent --out sent/cur/1
refuses 1 'would change the mailbox' inbox sent --out unsent
refuses 1 'no such file' missing --out saved
refuses 1 "isn't an mbox file" printed --out saved
refuses 1 "isn't a Maildir" sent/cur
echo 'Ask Bob about the platter.' > notes.txt
refuses 1 'notes.txt' inbox notes.txt
refuses 2 'MAILBOX'
refuses 2 '--years' inbox --years 2006-2004
refuses 2 '--people' inbox --people --years 2004
refuses 2 '--min-words' inbox --min-words 0
refuses 2 '--min-words' inbox --min-words -3
refuses 2 '--min-words' inbox --min-words
refuses 2 '--min-words' inbox --min-words 5 --people

# `--out *.mbox` names a mailbox that isn't being read.
cp inbox a.mbox
cp windows b.mbox
refuses 1 'a.mbox' --out *.mbox
cmp a.mbox original

# A list may have been trimmed by hand, so it isn't replaced.
"$PROGRAM" inbox --people --out family.txt
refuses 1 'would replace family.txt' inbox --people --out family.txt
"$PROGRAM" inbox --family family.txt | grep -qxF 'From: Mom'

refuses 2 '--people' inbox --people --family family.txt
refuses 1 'no such file' inbox --family missing
printf 'ann@example.org Ann\n\nMom mom@example.org\n' > family.txt
refuses 1 "line 3 of family.txt doesn't begin with an address" inbox --family family.txt
printf 'ann@example.org\nAnn@example.org\n' > family.txt
refuses 1 'line 2 of family.txt repeats an address' inbox --family family.txt --out saved

cmp inbox original
cmp printed saved

# An earlier manuscript is replaced.
printf 'FAMILY LETTERS\n\n0 letters.\n' > letters.txt
"$PROGRAM" inbox sent --out letters.txt > out
cmp printed letters.txt
[ ! -s out ]
