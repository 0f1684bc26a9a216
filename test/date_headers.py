#!/usr/bin/env python3
"""Runs the built program on Date headers in many layouts, with every choice of parts left out.

Python's parser takes whatever stands where it expects a year, so this needs the real one.
"""
import itertools
import re

import program

LAYOUTS = [
    "{weekday}, {day} {month} {year} {time} {zone}",
    "{day} {month} {year} {time} {zone}",
    "{month} {day}, {year} {time} {zone}",
    "{weekday}, {day}-{month}-{year} {time} {zone}",
    "{weekday} {month} {day} {time} {year} {zone}",
]
PARTS = {
    "weekday": ["Wed", "Wednesday"],
    "day": ["3", "03", ""],
    "month": ["Mar", "MARCH", ""],
    "year": ["2004", "04", "", "4", "104"],
    "time": ["23:30:00", "00:15", ""],
    "zone": ["", "-0800", "+0000", "0000", "EST", "GMT +0000", "UTC -0100", "MAGT +1100", "+0100 (CET)"],
}

cases = [
    (layout, dict(zip(PARTS, choice))) for layout in LAYOUTS for choice in itertools.product(*PARTS.values())
]
headers = [" ".join(layout.format(**parts).split()) for layout, parts in cases]

# The envelope, the Received header and the text all have a date that could be borrowed.
with open("dates.mbox", "w") as mbox:
    for number, header in enumerate([*headers, None]):
        mbox.write("From ann Sat Jun  9 10:00:00 2007\nReceived: by mail; Sat, 9 Jun 2007 10:00:00 +0000\n")
        mbox.write("" if header is None else f"Date: {header}\n")
        mbox.write(f"From: Ann\nSubject: {number}\n\nToday is 9 June 2007.\n\n")

manuscript = program.output("dates.mbox")
found = re.findall(r"^Letter \d+: (.*?)\nFrom: Ann\nSubject: (\d+)$", manuscript, re.MULTILINE | re.DOTALL)
titles = {int(number): title.replace("\n", " ") for title, number in found}

assert titles[len(headers)] == "Undated"
for number, ((layout, parts), header) in enumerate(zip(cases, headers)):
    # Two digits after the time could be its seconds or its zone.
    is_year_last = layout.index("{year}") > layout.index("{time}")
    has_year = parts["year"] == "2004" or parts["year"] == "04" and not is_year_last

    # Python reads dashes only if one word follows the time, and a long weekday only before a comma.
    is_readable = ("-" not in layout or len(parts["zone"].split()) == 1) and not header.startswith("Wednesday ")
    if parts["day"] and parts["month"] and has_year and parts["time"] and is_readable:
        expected = "Wednesday, 3 March 2004"
    else:
        expected = f'Date uncertain ("{header}")' if header else "Undated"
    assert titles[number] == expected, f"{header!r} was printed as {titles[number]!r}"
