#!/usr/bin/env python3
"""Keeps the same letters in each kind of source. Every one has to give the same output, alone or after
another, when it has only copies."""
import re
from pathlib import Path

from helpers import in_html, mbox, message, run, write

LETTERS = [
    message("Ó rí ọkọ̀.\n"),
    message("From Grandma, a proverb. Ó rí ọkọ́.\n"),
    message("Ó rí òkò.\n\nFrom 10:30 we are at home.\nÓ rí ọkọ̀ náà.\n\n\n"),
    in_html("<p>Ó rí okó.</p>\n"),
    message("Mo ri oko.\n", "text/plain; format=flowed"),
]

escaped = mbox(re.sub(rb"(?m)^From ", b">From ", each) for each in LETTERS)
MBOXES = {
    "escaped.mbox": escaped,
    "unescaped.mbox": mbox(LETTERS),
    "windows.mbox": escaped.replace(b"\n", b"\r\n"),
    "windows-unescaped.mbox": mbox(LETTERS).replace(b"\n", b"\r\n"),
    "notepad.mbox": b"\xef\xbb\xbf" + escaped,
    "~": escaped,
    "real/linked.mbox": escaped,
}
for name, data in MBOXES.items():
    write(name, data)
for at, letter in enumerate(LETTERS):
    write(f"folder/{at}.eml", letter)
    write(f"trimmed/{at}.eml", letter.rstrip())
    write(f"maildir/{'cur' if at % 2 else 'new'}/{at}", letter)
Path("real/below").mkdir()
Path("link").symlink_to("real/below")
SOURCES = [*MBOXES, "link/../linked.mbox", "trimmed", "maildir"]

wrong = []
for command, sign in [("list", "  5       0         1"), ("read", "1. ọkọ̀  (seen 2 times")]:
    expected = run(command, "folder").output
    assert sign in expected, expected
    for sources in [[each] for each in SOURCES] + [["folder", each] for each in SOURCES]:
        result = run(command, *sources)
        if (result.exit_code, result.output) != (0, expected):
            wrong.append([command, *sources])
assert not wrong, f"{len(wrong)} runs differ from those on the folder: {wrong}"
