#!/usr/bin/env python3
"""Checks that a blockquote is a quotation, unless its style leaves it with no bar down the side."""
import itertools

import program

# Each says whether there's a bar after it, or is None if it leaves that alone.
DECLARATIONS = {
    "margin:0 0 0 40px": None,
    "border:none": False,
    "BORDER: NONE": False,
    "border-top:none": None,
    "border-left:solid #CCCCCC 1.0pt": True,
    "BORDER-LEFT: #000000 2px solid": True,
    "border-left: 1px dotted blue": True,
}
styles = [style for size in range(4) for style in itertools.permutations(DECLARATIONS, size)]

with open("styles.mbox", "w") as mbox:
    for number, style in enumerate(styles):
        mbox.write(f"From ann Wed Mar  3 10:00:00 2004\nSubject: {number}\nContent-Type: text/html\n\n")
        mbox.write(f"<blockquote style='{';'.join(style)}'>Line {number}?</blockquote>Yes.\n\n")

manuscript = program.output("styles.mbox")
for number, style in enumerate(styles):
    bars = [True, *(DECLARATIONS[each] for each in style if DECLARATIONS[each] is not None)]
    assert (f"\n> Line {number}?\n" in manuscript) == bars[-1], f"the style {style} was misread"

# A blockquote's marks are never taken for the arrows in ">>> BRING A DISH <<<".
with open("arrows.mbox", "w") as mbox:
    mbox.write("From ann Wed Mar  3 10:00:00 2004\nContent-Type: text/html\n\n&gt;&gt;&gt; MINE &lt;&lt;&lt;")
    mbox.write(f"{'<blockquote>' * 3}Theirs &lt;&lt;&lt;{'</blockquote>' * 3}Yes.\n")

manuscript = program.output("arrows.mbox")
assert "\n>>> MINE <<<\n\n> > > Theirs <<<\n\nYes.\n" in manuscript, manuscript
