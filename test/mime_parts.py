#!/usr/bin/env python3
"""Packs sentences into random trees of MIME parts, and checks that each is printed once and each file named."""
import base64
import collections
import itertools
import quopri
import random
import re

import program

rng = random.Random(1)
numbers = itertools.count()
ENCODINGS = {"8bit": bytes, "base64": base64.encodebytes, "quoted-printable": quopri.encodestring}
MARKUP = {"plain": "{}", "html": "<p><b>{}</b></p>", "enriched": "<bold>{}</bold>"}
sentences, files = [], []


def leaf(kind, text):
    name = rng.choice(list(ENCODINGS))
    encoded = ENCODINGS[name](text.encode()).decode()
    return f"Content-Type: {kind}\nContent-Transfer-Encoding: {name}\n\n{encoded}"


def multipart(subtype, parts):
    boundary = f"b{next(numbers)}x"
    inside = "".join(f"--{boundary}\n{each}\n" for each in parts)
    return f"Content-Type: multipart/{subtype}; boundary={boundary}\n\n{inside}--{boundary}--\n"


def new_sentence():
    sentences.append(f"Café{next(numbers)}=open.")
    return sentences[-1]


def writing(form, sentence):
    return leaf(f"text/{form}; charset=utf-8", MARKUP[form].format(sentence))


def enclosure(depth):
    if depth and rng.random() < 0.6:
        return leaf("message/rfc822", message(depth - 1))
    files.append(f"photo{next(numbers)}.jpg")
    return leaf(f"image/jpeg; name={files[-1]}", "JFIF")


def part(depth):
    shape = rng.choice(["writing", "mixed", "alternative"]) if depth else "writing"
    if shape == "writing":
        return writing(rng.choice(list(MARKUP)), new_sentence())
    if shape == "mixed":
        return multipart("mixed", [part(depth - 1), *(enclosure(depth) for _ in range(rng.randint(0, 2)))])

    # Each form has the same words, and may have things of its own attached.
    sentence = new_sentence()
    forms = [writing(form, sentence) for form in rng.sample(list(MARKUP), 2)]
    return multipart(
        "alternative", [multipart("mixed", [form, enclosure(depth)]) if rng.random() < 0.5 else form for form in forms]
    )


def message(depth):
    return f"From: Ann\nSubject: Note {next(numbers)}\n{part(depth)}"


with open("parts.mbox", "w", encoding="utf-8") as mbox:
    for _ in range(500):
        mbox.write(f"From ann Wed Mar  3 10:00:00 2004\n{message(3)}\n\n")

manuscript = program.output("parts.mbox")
for pattern, expected in (r"(?m)^Café.*", sentences), (r"photo\d+\.jpg", files):
    found, wanted = collections.Counter(re.findall(pattern, manuscript)), collections.Counter(expected)
    assert found == wanted, f"{(wanted - found).total()} of {len(expected)} are missing, and {found - wanted} extra"
assert "damaged" not in manuscript
