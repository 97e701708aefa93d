#!/usr/bin/env python3
"""Changes the mail while the built program, $PROGRAM, reads it. It has to answer for the mail as it was
before or after the change, or else name the source, print no answer and exit with 2."""
import os
import subprocess
import time
from pathlib import Path

ENVELOPE = b"From family Sat Mar 14 09:00:00 2026\n"


def letter(number):
    sender, written = [("mama", "ọkọ̀"), ("sam", "òkò")][number % 2]
    return f"From: {sender}@example.org\nSubject: {number}\n\nBàbá ra {written} tuntun.\n".encode()


def mbox(letters):
    return b"".join(ENVELOPE + each + b"\n" for each in letters)


def write(path, data):
    path.parent.mkdir(parents=True, exist_ok=True)
    path.write_bytes(data)


def overwrite(path, data):
    """Never leaves the file empty, which no reader could tell from a mailbox with no mail."""
    with path.open("r+b") as file:
        file.write(data)
        file.truncate()


def printed(arguments, change=lambda: None, delay=0):
    command = [os.environ["PROGRAM"], *map(str, arguments)]
    with subprocess.Popen(command, stdout=subprocess.PIPE, stderr=subprocess.PIPE, text=True) as program:
        time.sleep(delay)
        change()
        output, errors = program.communicate()
    return program.returncode, output, errors


def run_time(arguments):
    start = time.monotonic()
    printed(arguments)
    return time.monotonic() - start


def is_refusal(result, sources):
    exit_code, output, errors = result
    is_named = any(errors.startswith(f"tonemarks: {source}: ") for source in sources)
    return exit_code == 2 and output == "" and is_named and errors.count("\n") == 1


def check_large_mbox():
    letters = [letter(number) for number in range(4000)]
    path = Path("large.mbox")
    write(path, mbox(letters))
    saved = mbox([b"Status: RO\n" + letters[0], *letters[1:]])
    command = ["lookup", "oko", "--from", "mama", path]
    result = printed(command, lambda: overwrite(path, saved), run_time(command) / 2)
    assert is_refusal(result, [path]) or (result[0] == 0 and "seen 2,000 times" in result[1]), result


def check_large_maildir():
    folder = Path("large")
    (folder / "new").mkdir(parents=True)
    for number in range(4000):
        write(folder / f"cur/{number:04}", letter(number))
    result = printed(["list", folder], (folder / "cur/3999").unlink, run_time(["list", folder]) / 2)
    assert is_refusal(result, [folder]) or (result[0] == 0 and result[1].count("\n") in (4000, 4001)), result


check_large_mbox()
check_large_maildir()
