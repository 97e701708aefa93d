"""Helps the scripts to write mail, and to see what the built program, $PROGRAM, makes of it."""
import csv
import io
import os
import re
import subprocess
import tempfile
from pathlib import Path


def word(number):
    """A marked word that no other number gives, so that it gets a card of its own."""
    return "".join("bdfgjklprs"[int(digit)] + "à" for digit in str(number)) + "kọ̀"


def message(body, content_type="text/plain; charset=utf-8", headers=""):
    head = f"From: mama@example.org\nContent-Type: {content_type}\n{headers}\n"
    return head.encode() + (body if isinstance(body, bytes) else body.encode())


def run(*arguments):
    return subprocess.run([os.environ["PROGRAM"], *arguments], capture_output=True, text=True)


def card_answers(messages):
    """Returns the set of answers that each message gives, or None if it's reported as left out."""
    with tempfile.TemporaryDirectory(dir=".") as folder:
        for at, raw in enumerate(messages):
            Path(folder, f"{at:06}.eml").write_bytes(raw)
        done = run("cards", "--csv", folder)

    answers = [set() for _ in messages]
    for _, answer, _, source in csv.reader(io.StringIO(done.stdout)):
        answers[int(re.match(r"message (\d+)", source)[1]) - 1].add(answer)
    for number in re.findall(r"message (\d+) was left out", done.stderr):
        answers[int(number) - 1] = None
    assert done.returncode == (1 if None in answers else 0), done.stderr
    return answers


def check_answers(cases):
    """Each case is a message, and what `card_answers` should give for it."""
    found = card_answers([raw for raw, _ in cases])
    wrong = [(raw, expected, got) for (raw, expected), got in zip(cases, found) if got != expected]
    for raw, expected, got in wrong[:3]:
        print(f"expected {expected}, but got {got}, from:\n{raw.decode(errors='replace')}\n")
    assert cases and not wrong, f"{len(wrong)} of {len(cases)} messages gave the wrong cards"
