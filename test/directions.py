#!/usr/bin/env python3
"""Puts direction marks at each place in a letter, a header and a phrase, in each way that mail can
carry them. Every command has to print exactly what it does without them."""
import base64
import itertools
import tempfile
from pathlib import Path

from helpers import message, run, word

MARKS = "\u061c\u200e\u200f\u202a\u202b\u202c\u202d\u202e\u2066\u2067\u2068\u2069"
COMMANDS = [["list"], ["read"], ["lookup", "ri oko"], ["cards"], ["cards", "--csv"], ["questions"], ["letters"]]

# Each "@" becomes a word that no other letter has, so that a change to any one letter shows.
PLAIN = "Ó rí @.\r\nMo ri oko ati\r\nile.\r\n\r\nSam wrote:\r\n> Ó rà @.\r\nO de?\r\n"
FLOWED = "Ó rí @ ní i \nlé. Mo ri  \n oko \n> Ó rà @.\n-- \nO de"
HTML = "<p>Ó rí <b>@</b>.</p> <p>Sam wrote:</p><blockquote></blockquote><pre>Mo ri\nOko</pre><s>Ó rà @.</s>"


def encoded_word(text):
    return f"=?utf-8?b?{base64.b64encode(text.encode()).decode()}?="


def in_utf_16(text):
    body = base64.encodebytes(text.encode("utf-16"))
    return message(body, "text/plain; charset=utf-16", "Content-Transfer-Encoding: base64\n")


def in_html(text):
    return message(text, "text/html")


def in_entities(text):
    return in_html(text.translate({ord(mark): f"&#{ord(mark)};" for mark in MARKS} | {0x200E: "&lrm;"}))


def with_html_twin(text):
    parts = [message(text), in_html("<p>Ó rí oko. Mo ri oko.")]
    return message(b"".join(b"--b\n" + part + b"\n" for part in parts) + b"--b--\n", "multipart/alternative; boundary=b")


def in_headers(text):
    return f"From: {text}\nSubject: {text}\n\nÓ rí oko. Mo ri oko.\n".encode()


def everywhere(text):
    return range(len(text) + 1)


def outside_tags(text):
    return [at for at in everywhere(text) if text.count("<", 0, at) == text.count(">", 0, at)]


# How to send a text, the text, and where a mark may go.
CARRIERS = [
    (message, PLAIN, everywhere),
    (in_utf_16, PLAIN, everywhere),
    (lambda text: message(text, "text/plain; format=flowed"), FLOWED, everywhere),
    (lambda text: message(text, "text/plain; format=flowed; delsp=yes"), FLOWED, everywhere),
    (in_html, HTML, everywhere),
    (in_entities, HTML, outside_tags),
    (with_html_twin, " \n", everywhere),
    (in_headers, "Màmá  @ <m>", everywhere),
    (in_headers, f"{encoded_word('Mà')} {encoded_word('má')} @", everywhere),
    (lambda text: in_headers(encoded_word(text)), " Màmá  @ ", everywhere),
]


def letters():
    """Yields each letter without direction marks, and with them."""
    numbers, marks = itertools.count(), itertools.cycle([*MARKS, MARKS])
    for send, template, places in CARRIERS:
        for index in range(len(places(template.replace("@", word(1000))))):
            text = template.replace("@", word(1000 + next(numbers)))
            at = places(text)[index]
            yield send(text), send(text[:at] + next(marks) + text[at:])


def folder_of(messages):
    folder = tempfile.mkdtemp(dir=".")
    for at, raw in enumerate(messages):
        Path(folder, f"{at:06}.eml").write_bytes(raw)
    return folder


def printed(*arguments):
    done = run(*arguments)
    return done.returncode, done.stdout, done.stderr


clean, marked = map(folder_of, zip(*letters()))
wrong = []
for command in COMMANDS:
    expected = printed(*command, clean)
    assert expected[0] == 0 and len(expected[1].splitlines()) > 5, expected
    if printed(*command, marked) != expected:
        wrong.append(command)

if printed("list", clean, marked) != printed("list", clean):
    wrong.append("a copy with marks is counted again")

small = folder_of([in_headers("Màmá")])
for phrase, mark in itertools.product(["ri ọ̀kọ̀ n’ile", " "], MARKS):
    if printed("lookup", mark.join(["", *phrase, ""]), small) != printed("lookup", phrase, small):
        wrong.append(f"lookup with {mark!a}")

if printed("list", "--from", f"ma{MARKS}ma", "--subject", f"{MARKS}mama", small) != printed("list", small):
    wrong.append("a filter")

assert not wrong, f"direction marks changed {len(wrong)} runs: {wrong}"
