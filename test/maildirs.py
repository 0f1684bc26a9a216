#!/usr/bin/env python3
"""Checks that all the mail in a Maildir is read once, however its folders are named and nested."""
import itertools
import os
import re

import program

# The last two hold folders of mail, but have none of their own.
NAMES = ["Sent", ".Sent", "Old mail", "Years", ".index"]

places = []
for path in (path for depth in range(4) for path in itertools.product(NAMES, repeat=depth)):
    os.makedirs(os.path.join("mail", *path))
    if path[-1:] in [("Years",), (".index",)]:
        continue
    for box in "cur", "new", "tmp":
        os.mkdir(os.path.join("mail", *path, box))
        with open(os.path.join("mail", *path, box, f"{box}1"), "w") as file:
            file.write(f"Subject: {'/'.join(path)} {box}\n\nHello.\n")
    places += ["/".join([*path, name]) for name in ("cur1", "new1")]

os.symlink("..", "mail/Years/loop")

manuscript = program.output("mail")
found = re.findall(r"\[Source: mail, file (.*)\.\]", manuscript)
assert sorted(found) == sorted(places), f"{len(found)} of {len(places)} messages were read"
