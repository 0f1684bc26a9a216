#!/usr/bin/env python3
"""Checks what --out does to each kind of thing that may already be there, however it's named."""
import os
import pathlib

import program

MANUSCRIPT = b"FAMILY LETTERS\n\n0 letters.\n"
REPLACEABLE = [b"", b"FAMILY LETTERS", b"FAMILY LETTERS, with my notes", MANUSCRIPT * 50_000]
PRECIOUS = [b"\n", b"FAMILY LETTER", b"Family Letters\n", b"\n" + MANUSCRIPT, b"\xff\xd8" * 50, b"\0" * 50]
file = pathlib.Path("kept").absolute()


def save(out, **streams):
    return program.run("inbox", "--out", out, timeout=60, **streams)


pathlib.Path("inbox").touch()
os.symlink("kept", "link")
for out in ["kept", "link", f"/dev/..{file}"]:
    file.unlink(missing_ok=True)
    assert save(out).returncode == 0 and file.read_bytes() == MANUSCRIPT, f"{out} is new"

    for contents in REPLACEABLE + PRECIOUS:
        file.write_bytes(contents)
        run = save(out)
        expected = (0, b"", MANUSCRIPT) if contents in REPLACEABLE else (1, b"", contents)
        assert (run.returncode, run.stdout, file.read_bytes()) == expected, f"{out} had {contents[:30]}"
        assert (out.encode() in run.stderr) == (contents in PRECIOUS), run.stderr

# A stream is written where it stands, even if the shell has opened it on an ordinary file.
for stream, number in [("stdout", 1), ("stderr", 2)]:
    assert getattr(save(f"/dev/{stream}"), stream) == MANUSCRIPT, f"{stream} is a pipe"
    for out in [f"/dev/{stream}", f"/dev/fd/{number}"]:
        file.write_bytes(b"My log\n")
        with file.open("ab") as log:
            assert save(out, **{stream: log}).returncode == 0
        assert file.read_bytes() == b"My log\n" + MANUSCRIPT, f"{out} is a log"

assert save("/dev/null").returncode == 0

os.mkfifo("pipe")
reader = os.open("pipe", os.O_RDONLY | os.O_NONBLOCK)
assert save("pipe").returncode == 0 and os.read(reader, 1000) == MANUSCRIPT
