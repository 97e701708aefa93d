#!/usr/bin/env python3
"""Runs each command of the built program, $PROGRAM, on each kind of source, and checks that no file
or folder was written, added, removed or moved. Python's mailbox module can do all of those: it opens
an mbox file for writing if it can, locks with a file beside it, and clears out a Maildir's tmp."""
import os
import subprocess
from pathlib import Path

COMMANDS = [["list"], ["read"], ["lookup", "oko"], ["cards"], ["cards", "--csv"], ["questions"], ["letters"]]
LONG_AGO = 1_000_000_000


def message(body, charset="utf-8"):
    return f"From: mama@example.org\nContent-Type: text/plain; charset={charset}\n\n{body}\n"


def mbox(*messages):
    return "".join(f"From mama Sat Mar 14 09:00:00 2026\n{each}\n" for each in messages)


marked, unmarked = message("Bàbá ra ọkọ̀ tuntun."), message("Mo ra oko tuntun.")
FILES = {
    "family.mbox": mbox(marked, unmarked),
    "damaged.mbox": mbox(marked, message("Baba", charset="runes")),
    "single.eml": marked,
    "maildir/cur/1.a:2,S": unmarked,
    "maildir/new/2.b": marked,
    "maildir/tmp/3.c": marked,
    "maildir/.Sent/cur/4.d": marked,
    "bare-maildir/cur/1.a": unmarked,
    "bare-maildir/new/2.b": marked,
    "folder/1.eml": marked,
    "folder/2.EML": unmarked,
    "folder/notes.txt": "Not mail",
}
EXIT_CODES = {
    "family.mbox": 0,
    "damaged.mbox": 1,
    "single.eml": 0,
    "maildir": 0,
    "bare-maildir": 0,
    "folder": 0,
    "folder/notes.txt": 2,
    "maildir/.Sent": 2,
    "missing": 2,
}


def snapshot(top):
    """A folder's times also show a file that was made in it and removed again. No file is read here,
    since Maildir.clean spares one that was read lately."""
    stats = {path: path.lstat() for path in [top, *top.rglob("*")]}
    return {path: (stat.st_ino, stat.st_mode, stat.st_mtime_ns, stat.st_ctime_ns) for path, stat in stats.items()}


top = Path("mail").absolute()
for name, text in FILES.items():
    (top / name).parent.mkdir(parents=True, exist_ok=True)
    (top / name).write_bytes(text.encode())
for path in [top, *top.rglob("*")]:
    os.utime(path, (LONG_AGO, LONG_AGO))

before = snapshot(top)
for source, exit_code in EXIT_CODES.items():
    for command in COMMANDS:
        done = subprocess.run([os.environ["PROGRAM"], *command, source], cwd=top, capture_output=True)
        assert done.returncode == exit_code, (command, source, done.returncode, done.stderr)
        if command[0] == "lookup" and exit_code < 2:
            assert "1. ọkọ̀  (seen 1 time)" in done.stdout.decode(), f"{source} wasn't read once"

        after = snapshot(top)
        changed = [str(path) for path in before | after if before.get(path) != after.get(path)]
        assert not changed, f"{command[0]} {source} changed {changed}"

for name, text in FILES.items():
    assert (top / name).read_bytes() == text.encode(), f"{name} has changed"
