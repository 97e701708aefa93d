#!/usr/bin/env python3
"""Changes the mail while the built program, $PROGRAM, reads it. It has to answer for the mail as it was
before or after the change, or else name the source, print no answer and exit with 2."""
import os
import shutil
import tempfile
import time
from pathlib import Path

from helpers import mbox, run, timed_run, write


def letter(number):
    sender, written = [("mama", "ọkọ̀"), ("sam", "òkò")][number % 2]
    return f"From: {sender}@example.org\nSubject: {number}\n\nBàbá ra {written} tuntun.\n".encode()


def overwrite(path, data):
    """Never leaves the file empty, which no reader could tell from a mailbox with no mail."""
    with path.open("r+b") as file:
        file.write(data)
        file.truncate()


def run_with_change(command, change, delay):
    def wait_and_change():
        time.sleep(delay)
        change()

    return run(*command, meanwhile=wait_and_change)


def is_refusal(result, sources):
    exit_code, output, errors = result
    is_named = any(errors.startswith(f"tonemarks: {source}: ") for source in sources)
    return exit_code == 2 and output == "" and is_named and errors.count("\n") == 1


def check_large_mbox():
    letters = [letter(number) for number in range(4000)]
    path = Path("large.mbox")
    write(path, mbox(letters))
    saved = mbox([b"Status: RO\n" + letters[0], *letters[1:]])
    command = ["lookup", "oko", "--from", "mama", path]
    _, seconds = timed_run(*command)
    result = run_with_change(command, lambda: overwrite(path, saved), seconds / 2)
    assert is_refusal(result, [path]) or (result.exit_code == 0 and "seen 2,000 times" in result.output), result


def check_large_maildir():
    folder = Path("large")
    (folder / "new").mkdir(parents=True)
    for number in range(4000):
        write(folder / f"cur/{number:04}", letter(number))
    _, seconds = timed_run("list", folder)
    result = run_with_change(["list", folder], (folder / "cur/3999").unlink, seconds / 2)
    assert is_refusal(result, [folder]) or (result.exit_code == 0 and result.output.count("\n") in (4000, 4001)), result


LETTERS = [letter(number) for number in range(600)]
RETITLED = [each.replace(b"Subject", b"Comment") for each in LETTERS]  # These have the same sizes.


def new_mail():
    """Returns a folder that has each kind of source."""
    top = Path(tempfile.mkdtemp(dir="."))
    for name, letters in [("box", LETTERS), ("first", [letter(1000)]), ("last", [letter(1001), letter(1002)])]:
        write(top / name, mbox(letters))
    write(top / "single", LETTERS[0])
    for at, each in enumerate(LETTERS):
        write(top / f"folder/{at:03}.eml", each)
        write(top / f"maildir/{'new' if at else 'cur'}/{at:03}", each)
    return top


def keep_times(path, data):
    """Mutt puts an mbox file's times back once it has saved it."""
    stat = path.stat()
    overwrite(path, data)
    os.utime(path, ns=(stat.st_atime_ns, stat.st_mtime_ns))


def replace(path, data):
    write(path.with_name("saved"), data)
    path.with_name("saved").replace(path)


def edit_both(first, last):
    keep_times(first, RETITLED[0])
    keep_times(last, RETITLED[-1])


def refile(top):
    overwrite(top / "first", mbox([letter(1000), letter(1001)]))
    overwrite(top / "last", mbox([letter(1002)]))


# The sources to read, and how they change.
CHANGES = [
    ("box", lambda top: overwrite(top / "box", mbox([b"Status: RO\n" + LETTERS[0], *LETTERS[1:]]))),
    ("box", lambda top: overwrite(top / "box", mbox(LETTERS[1:]))),
    ("box", lambda top: overwrite(top / "box", mbox(LETTERS[:2]))),
    ("box", lambda top: overwrite(top / "box", mbox([*LETTERS, letter(1000)]))),
    ("box", lambda top: keep_times(top / "box", mbox(RETITLED))),
    ("box", lambda top: replace(top / "box", mbox(RETITLED))),
    ("box", lambda top: (top / "box").unlink()),
    ("maildir", lambda top: (top / "maildir/new/599").unlink()),
    ("maildir", lambda top: (top / "maildir/new/599").rename(top / "maildir/new/000a")),
    ("maildir", lambda top: write(top / "maildir/new/000a", letter(1000))),
    ("maildir", lambda top: edit_both(top / "maildir/cur/000", top / "maildir/new/599")),
    ("maildir", lambda top: (top / "maildir").rename(top / "gone")),
    ("folder", lambda top: (top / "folder/599.eml").unlink()),
    ("folder", lambda top: (top / "folder/599.eml").replace(top / "folder/000.eml")),
    ("folder", lambda top: edit_both(top / "folder/000.eml", top / "folder/599.eml")),
    ("single box folder", lambda top: edit_both(top / "single", top / "folder/599.eml")),
    ("first box last", refile),
]
FRACTIONS = [0.3, 0.5, 0.7]


def outcome(names, change, fraction):
    """Returns the sources, and what's printed before the change, during it and after it."""
    top = new_mail()
    sources = [top / name for name in names.split()]
    command = ["list", *sources]
    before, seconds = timed_run(*command)
    during = run_with_change(command, lambda: change(top), seconds * fraction)
    after = run(*command)
    shutil.rmtree(top)
    assert before.exit_code == 0, before
    return sources, before, during, after


def check_each_change():
    wrong = []
    for at, (names, change) in enumerate(CHANGES):
        for fraction in FRACTIONS:
            sources, before, during, after = outcome(names, change, fraction)
            if during not in (before, after) and not is_refusal(during, sources):
                wrong.append(f"change {at} to {names}, with exit code {during.exit_code}")
    assert not wrong, f"{len(wrong)} runs answered for neither the old mail nor the new: {wrong}"


def mark_as_seen(top, step):
    """Goes on for long enough to move messages while they're listed, as well as while they're read."""
    for name in sorted(os.listdir(top / "maildir/new"))[::step]:
        (top / "maildir/new" / name).rename(top / "maildir/cur" / f"{name}:2,S")
        time.sleep(0.0002)


def check_moves():
    for step in [1, -1]:
        for fraction in [0, *FRACTIONS]:
            _, before, during, after = outcome("maildir", lambda top: mark_as_seen(top, step), fraction)
            lines = during.output.count("\n")
            assert before == during == after, (step, fraction, during.exit_code, lines, during.errors)


check_large_mbox()
check_large_maildir()
check_each_change()
check_moves()
