"""Helps the scripts to write mail, and to see what the built program, $PROGRAM, makes of it."""
import base64
import csv
import io
import os
import re
import subprocess
import tempfile
import time
import unicodedata
from collections import namedtuple
from pathlib import Path

Result = namedtuple("Result", "exit_code output errors")


def word(number):
    """A marked word that no other number gives, so that it gets a card of its own."""
    return "".join("bdfgjklprs"[int(digit)] + "à" for digit in str(number)) + "kọ̀"


def bare(text):
    return "".join(char for char in unicodedata.normalize("NFD", text) if not unicodedata.combining(char))


def message(body, content_type="text/plain; charset=utf-8", headers=""):
    head = f"From: mama@example.org\nContent-Type: {content_type}\n{headers}\n"
    return head.encode() + (body if isinstance(body, bytes) else body.encode())


def in_html(markup):
    return message(markup, "text/html")


def in_utf_16(text):
    body = base64.encodebytes(text.encode("utf-16"))
    return message(body, "text/plain; charset=utf-16", "Content-Transfer-Encoding: base64\n")


def multipart(subtype, parts, headers=""):
    boundary = f"--{subtype}".encode()
    body = b"".join(boundary + b"\n" + part + b"\n" for part in parts) + boundary + b"--\n"
    return message(body, f"multipart/{subtype}; boundary={subtype}", headers)


def mbox(messages):
    """Doesn't escape a line that begins with "From "."""
    return b"".join(b"From family Sat Mar 14 09:00:00 2026\n" + each + b"\n" for each in messages)


def write(path, data):
    Path(path).parent.mkdir(parents=True, exist_ok=True)
    Path(path).write_bytes(data)


def folder_of(messages):
    """Saves them in a new folder of .eml files, and returns its path."""
    folder = tempfile.mkdtemp(dir=".")
    for at, raw in enumerate(messages):
        Path(folder, f"{at:06}.eml").write_bytes(raw)
    return folder


def every_command(phrase):
    return [["list"], ["read"], ["lookup", phrase], ["cards"], ["cards", "--csv"], ["questions"], ["letters"]]


def run(*arguments, cwd=None, meanwhile=lambda: None):
    """Runs the program to its end, and calls `meanwhile` once it has started."""
    command = [os.environ["PROGRAM"], *arguments]
    with subprocess.Popen(command, cwd=cwd, stdout=subprocess.PIPE, stderr=subprocess.PIPE) as program:
        meanwhile()
        output, errors = program.communicate()
    return Result(program.returncode, output.decode(), errors.decode())


def timed_run(*arguments):
    """Returns the result, and how many seconds it took."""
    start = time.monotonic()
    result = run(*arguments)
    return result, time.monotonic() - start


def output_of(*arguments):
    """For a run that has to succeed. It logs the time taken."""
    result, seconds = timed_run(*arguments)
    print(f"{arguments[0]}: {seconds:.1f} s, {len(result.output):,} characters")
    assert result.exit_code == 0, result.errors
    return result.output


def card_answers(messages):
    """Returns the set of answers that each message gives, or None if it's reported as left out."""
    result = run("cards", "--csv", folder_of(messages))
    answers = [set() for _ in messages]
    for _, answer, _, source in csv.reader(io.StringIO(result.output)):
        answers[int(re.match(r"message (\d+)", source)[1]) - 1].add(answer)
    for number in re.findall(r"message (\d+) was left out", result.errors):
        answers[int(number) - 1] = None
    assert result.exit_code == (1 if None in answers else 0), result.errors
    return answers


def check_answers(cases):
    """Each case is a message, and what `card_answers` should give for it."""
    found = card_answers([raw for raw, _ in cases])
    wrong = [(raw, expected, got) for (raw, expected), got in zip(cases, found) if got != expected]
    for raw, expected, got in wrong[:3]:
        print(f"expected {expected}, but got {got}, from:\n{raw.decode(errors='replace')}\n")
    assert cases and not wrong, f"{len(wrong)} of {len(cases)} messages gave the wrong cards"
