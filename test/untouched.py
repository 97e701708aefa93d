#!/usr/bin/env python3
"""Runs each command of the built program, $PROGRAM, on each kind of source, and checks that no file
or folder was written, added, removed or moved. Python's mailbox module can do all of those: it opens
an mbox file for writing if it can, locks with a file beside it, and clears out a Maildir's tmp."""
import os
from pathlib import Path

from helpers import every_command, mbox, message, run, write

LONG_AGO = 1_000_000_000

marked, unmarked = message("Bàbá ra ọkọ̀ tuntun.\n"), message("Mo ra oko tuntun.\n")
FILES = {
    "family.mbox": mbox([marked, unmarked]),
    "damaged.mbox": mbox([marked, message("Baba\n", "text/plain; charset=runes")]),
    "single.eml": marked,
    "maildir/cur/1.a:2,S": unmarked,
    "maildir/new/2.b": marked,
    "maildir/tmp/3.c": marked,
    "maildir/.Sent/cur/4.d": marked,
    "bare-maildir/cur/1.a": unmarked,
    "bare-maildir/new/2.b": marked,
    "folder/1.eml": marked,
    "folder/2.EML": unmarked,
    "folder/notes.txt": b"Not mail",
}
EXIT_CODES = {
    "family.mbox": 0,
    "damaged.mbox": 1,
    "single.eml": 0,
    "maildir": 0,
    "bare-maildir": 0,
    "folder": 0,
    "folder/notes.txt": 2,
    "maildir/.Sent": 2,
    "missing": 2,
}


def snapshot(top):
    """A folder's times also show a file that was made in it and removed again. No file is read here,
    since Maildir.clean spares one that was read lately."""
    stats = {path: path.lstat() for path in [top, *top.rglob("*")]}
    return {path: (stat.st_ino, stat.st_mode, stat.st_mtime_ns, stat.st_ctime_ns) for path, stat in stats.items()}


top = Path("mail").absolute()
for name, data in FILES.items():
    write(top / name, data)
for path in [top, *top.rglob("*")]:
    os.utime(path, (LONG_AGO, LONG_AGO))

before = snapshot(top)
for source, exit_code in EXIT_CODES.items():
    for command in every_command("oko"):
        result = run(*command, source, cwd=top)
        assert result.exit_code == exit_code, (command, source, result.exit_code, result.errors)
        if command[0] == "lookup" and exit_code < 2:
            assert "1. ọkọ̀  (seen 1 time)" in result.output, f"{source} wasn't read once"

        after = snapshot(top)
        changed = [str(path) for path in before | after if before.get(path) != after.get(path)]
        assert not changed, f"{command[0]} {source} changed {changed}"

for name, data in FILES.items():
    assert (top / name).read_bytes() == data, f"{name} has changed"
