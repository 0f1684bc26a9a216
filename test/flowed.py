#!/usr/bin/env python3
"""Checks that a reply reads the same when it's flowed, whichever lines of its introduction end in a space."""
import itertools

import program

BANNERS = [
    "----- Original Message -----",
    " -----original message-----",
    "---------- Forwarded message ----------",
    "Begin forwarded message:",
]
MARKS = ["", "> ", ">> ", "> > ", ">>>"]
PADDINGS = list(itertools.product(["", " "], repeat=4))
GAPS = list(itertools.product([0, 1], repeat=2))
cases = list(itertools.product(BANNERS, MARKS, ["", ">"], PADDINGS, GAPS))


def body(number, soft_break, banner, marks, more_marks, padding, gaps):
    def sentence(start, end, its_marks):
        """Marks with spaces between them come from a program that doesn't flow its lines."""
        is_flowed = soft_break and " >" not in its_marks
        return f"{its_marks}{start}{soft_break + its_marks if is_flowed else ' '}{end}"

    after_writing, after_banner, after_header, after_blank = padding
    blank = marks.rstrip() + after_blank
    headers = [f"From: Mom <mom{number}@example.org>", "To: Ann", "Sent: 3 March 2004 10:00", f"Subject: {number}"]
    lines = [
        sentence("Saturday,", f"at {number}.", marks) + after_writing,
        *[blank] * gaps[0],
        marks + banner + after_banner,
        *[blank] * gaps[1],
        *(marks + header + after_header for header in headers),
        blank,
        sentence("Shall we come", f"to {number}?", more_marks + marks),
    ]
    return "\n".join(lines)


def letters(parameters, soft_break):
    with open("mbox", "w") as mbox:
        for number, case in enumerate(cases):
            mbox.write(f"From ann Thu Mar  4 10:00:00 2004\nSubject: {number}\n")
            mbox.write(f"Content-Type: text/plain{parameters}\n\n{body(number, soft_break, *case)}\n\n")
    return program.output("mbox").split("=" * 72)[1:]


# Deeper marks under a forward's headers are a quotation in that letter, with no writer of its own.
introduced = [banner for banner, _, more_marks, *_ in cases if "original" in banner.lower() or not more_marks]
expected = letters("", "")
assert sum("(RESCUED): Wednesday, 3 March 2004\nFrom: Mom" in letter for letter in expected) == len(introduced)

for parameters, soft_break in [("; format=flowed", " \n"), ("; format=flowed; delsp=yes", "  \n")]:
    for found, wanted in zip(letters(parameters, soft_break), expected, strict=True):
        assert found == wanted, f"flowed mail gave {found!r} for {wanted!r}"
