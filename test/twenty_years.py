#!/usr/bin/env python3
"""Runs the built program on twenty years of mail, in which most of the text is quoted.

An argument sets the number of messages.
"""
import collections
import email.utils
import random
import re
import sys
import textwrap
from datetime import datetime, timedelta, timezone

import program

COUNT = int(sys.argv[1]) if len(sys.argv) > 1 else 10_000
WRITERS = ["Ann", "Bob", "Joe", "Mom", "Rose"]
rng = random.Random(1)
vocabulary = ["".join(rng.choices("abcdefghijklmnop", k=rng.randint(2, 8))) for _ in range(5000)]
vocabulary += vocabulary[:20] * 200  # A few words make up much of any letter.


def quoted(body):
    """Quotes a body, and wraps each of its paragraphs to a new width."""
    width, paragraphs = rng.randint(50, 72), []
    for marks, text in body:
        is_prose = text.startswith("Paragraph")
        paragraphs.append((marks + "> ", textwrap.fill(text, width) if is_prose else text))
    return paragraphs


def written(body):
    return "".join(f"{marks}{line}\n" for marks, text in body for line in [*text.split("\n"), ""])


expected, kept, rescued, previous = [], [], 0, None
with open("family.mbox", "w") as mbox:
    for number in range(COUNT):
        writer = rng.choice(WRITERS)
        sender = f"{writer} <{writer.lower()}@example.org>"
        sent = datetime(2001, 1, 1, tzinfo=timezone.utc) + timedelta(days=7305) * number / COUNT
        words = [" ".join(rng.choices(vocabulary, k=50)) for _ in range(3)]
        body = [("", f"Paragraph {number}-{part} {text}.") for part, text in enumerate(words)]
        body += [("", f"Love,\n{writer}"), ("", f"-- \n{writer} Hale of Springfield")]
        if number % 10:
            body += [("", previous[0]), *quoted(previous[1])]
        previous = (f"On {sent:%a, %b %d, %Y at %I:%M %p}, {sender} wrote:", body)
        expected += [f"{number}-{part}" for part in range(3)]

        # Each conversation has ten messages, and any but the last may be lost.
        if number % 10 < 9 and number + 1 < COUNT and rng.random() < 0.1:
            rescued += 1
            continue
        kept.append((number, writer, sent.year))
        mbox.write(f"From {writer} {sent.ctime()}\nFrom: {sender}\nSubject: News {number // 10}\n")
        mbox.write(f"Date: {email.utils.format_datetime(sent)}\n\n{written(body)}")

assert program.output("family.mbox", "--out", "manuscript.txt") == ""
with open("manuscript.txt") as file:
    manuscript = file.read()

printed = re.findall(r"Paragraph (\d+-\d)", manuscript)
assert collections.Counter(printed) == collections.Counter(expected), "each paragraph is printed once"
assert printed == expected, "the letters are in order"
assert manuscript.count("(RESCUED)") == rescued
assert manuscript.count("[Source: ") == manuscript.count("Love,\n") == COUNT
assert manuscript.count("Hale of Springfield") == len(WRITERS)

people = program.output("family.mbox", "--people").splitlines()
assert sum(int(line.split()[3].replace(",", "")) for line in people) == COUNT - rescued
with open("family.txt", "w") as file:
    file.write("\n".join(line for line in people if not line.startswith("joe@")))

# Each letter quotes all of its conversation so far.
chosen = program.output("family.mbox", "--family", "family.txt", "--years", "2005-2014")
letters = re.findall(r"(?m)^Letter \d+(.*): .*\nFrom: (.*)\n(?:.+\n)*\nParagraph (\d+)-0", chosen)
wanted = {int(number) for label, _, number in letters if "BACKGROUND" not in label}
needed = {earlier for number in wanted for earlier in range(number - number % 10, number + 1)}
assert [int(number) for *_, number in letters] == sorted(needed)
assert [(int(number), sender) for label, sender, number in letters if not label] == [
    (number, writer) for number, writer, year in kept if writer != "Joe" and 2005 <= year <= 2014
]

# Each letter has 158 words, so only the rescued ones are chosen, and they bring in what they quote.
chosen = program.output("family.mbox", "--min-words", "159")
letters = re.findall(r"(?m)^Letter \d+(.*): .*\n(?:.+\n)*\nParagraph (\d+)-0", chosen)
lost = set(range(COUNT)) - {number for number, *_ in kept}
needed = {earlier for number in lost for earlier in range(number - number % 10, number + 1)}
assert letters == [(" (RESCUED)" if number in lost else " (BACKGROUND)", str(number)) for number in sorted(needed)]
