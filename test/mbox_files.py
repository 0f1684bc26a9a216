#!/usr/bin/env python3
"""Checks that mail reads the same from an mbox file as from a Maildir, where each message has its own file."""
import itertools
import os
import re

import program

ENVELOPES = [
    "From ann@example.org Wed Mar  3 10:00:00 2004",
    "From - Wed Mar 03 10:00:00 2004",
    "From ???@??? Wed Mar 03 10:00:00 2004",
    "From 1234@xxx Wed Mar 03 10:00:00 +0000 2004",
    "From ann Wed Mar  3 10:00 EST 2004 remote from home",
    "From ann Wed, 3 Mar 2004 10:00:00 -0500 (EST)",
    'From "Ann Hale"@example.org Wed Mar  3 10:00:00 2004',
    "From  Wed Mar  3 10:00:00 2004",
    "From - Mi Mrz 03 10:00:00 2004",
    "From MAILER-DAEMON",
    "From - ",
    "From ",
]
FIRST_HEADERS = ["", "Delivered-To: mom@example.org\n", "Received: by mail;\n\tWed, 3 Mar 2004\n"]
SENTENCES = [
    "From there you take the 10:15 train.",
    "From 9:30 on 3 March 2004",
    "From now, Wed Mar 3 10:00 2004 is Rose's birthday.",
    "From all of us",
    "From Mom",
    "From Rose:",
]
BELOW = ["", "\nMore.\n", "More.\n", "To: the best girl\n", "Date: Saturday\nSubject: cake\n", "PS: write!\n"]

cases = list(itertools.product(ENVELOPES, FIRST_HEADERS, SENTENCES, ["\n", "\n\n"], BELOW))
messages = [
    (envelope, f"{first}From: Ann\nSubject: {number}\n\nDear Mom,{gap}{sentence}\n{below}")
    for number, (envelope, first, sentence, gap, below) in enumerate(cases)
]


def letters(*mailboxes):
    """Returns the manuscript's sections, without their source notes."""
    return re.sub(r"\[Source: [^]]*\]", "", program.output(*mailboxes)).split("=" * 72)


os.makedirs("maildir/cur")
os.makedirs("maildir/new")
for number, (_, message) in enumerate(messages):
    with open(f"maildir/cur/{number:05}", "w") as file:
        file.write(message)

expected = letters("maildir")
assert f"\n{len(messages):,} letters." in expected[0]

for escape, newline, separator in itertools.product(["", ">"], ["\n", "\r\n"], ["\n", "", "\n\n"]):
    with open("mbox", "w", newline=newline) as mbox:
        for envelope, message in messages:
            mbox.write(envelope + "\n" + message.replace("\nFrom ", f"\n{escape}From ") + separator)

    for found, wanted in zip(letters("mbox")[1:], expected[1:], strict=True):
        assert found == wanted, f"the mbox file gave {found!r} for {wanted!r}"
    assert letters("maildir", "mbox") == expected, f"copies were printed twice with {(escape, newline, separator)}"

# Relayed mail has more envelope lines, which are escaped. Each kind comes under each, anywhere in the file.
relays = [f">{envelope}\n" for envelope in ENVELOPES] + [f">{ENVELOPES[0]}\n>>{ENVELOPES[4]}\n"]
for newline in ["\n", "\r\n"]:
    with open("mbox", "w", newline=newline) as mbox:
        for (envelope, message), relay in zip(messages, itertools.cycle(reversed(relays))):
            mbox.write(envelope + "\n" + relay + message.replace("\nFrom ", "\n>From ") + "\n")

    assert letters("mbox") == expected, f"escaped envelope lines changed the letters, with {newline!r}"
