#!/usr/bin/env python3
"""Puts direction marks at each place in a letter, a header and a phrase, in each way that mail can
carry them. Every command has to print exactly what it does without them."""
import base64
import itertools

from helpers import every_command, folder_of, in_html, in_utf_16, message, multipart, run, word

MARKS = "\u061c\u200e\u200f\u202a\u202b\u202c\u202d\u202e\u2066\u2067\u2068\u2069"

# Each "@" becomes a word that no other letter has, so that a change to any one letter shows.
PLAIN = "Ó rí @.\r\nMo ri oko ati\r\nile.\r\n\r\nSam wrote:\r\n> Ó rà @.\r\nO de?\r\n"
FLOWED = "Ó rí @ ní i \nlé. Mo ri  \n oko \n> Ó rà @.\n-- \nO de"
HTML = "<p>Ó rí <b>@</b>.</p> <p>Sam wrote:</p><blockquote></blockquote><pre>Mo ri\nOko</pre><s>Ó rà @.</s>"


def encoded_word(text):
    return f"=?utf-8?b?{base64.b64encode(text.encode()).decode()}?="


def in_entities(text):
    return in_html(text.translate({ord(mark): f"&#{ord(mark)};" for mark in MARKS} | {0x200E: "&lrm;"}))


def with_html_twin(text):
    return multipart("alternative", [message(text), in_html("<p>Ó rí oko. Mo ri oko.")])


def in_headers(text):
    return f"From: {text}\nSubject: {text}\n\nÓ rí oko. Mo ri oko.\n".encode()


def everywhere(text):
    return range(len(text) + 1)


def outside_tags(text):
    return [at for at in everywhere(text) if text.count("<", 0, at) == text.count(">", 0, at)]


# How to send a text, the text, and where a mark may go.
CARRIERS = [
    (message, PLAIN, everywhere),
    (in_utf_16, PLAIN, everywhere),
    (lambda text: message(text, "text/plain; format=flowed"), FLOWED, everywhere),
    (lambda text: message(text, "text/plain; format=flowed; delsp=yes"), FLOWED, everywhere),
    (in_html, HTML, everywhere),
    (in_entities, HTML, outside_tags),
    (with_html_twin, " \n", everywhere),
    (in_headers, "Màmá  @ <m>", everywhere),
    (in_headers, f"{encoded_word('Mà')} {encoded_word('má')} @", everywhere),
    (lambda text: in_headers(encoded_word(text)), " Màmá  @ ", everywhere),
]


def letters():
    """Yields each letter without direction marks, and with them."""
    numbers, marks = itertools.count(), itertools.cycle([*MARKS, MARKS])
    for send, template, places in CARRIERS:
        for index in range(len(places(template.replace("@", word(1000))))):
            text = template.replace("@", word(1000 + next(numbers)))
            at = places(text)[index]
            yield send(text), send(text[:at] + next(marks) + text[at:])


clean, marked = map(folder_of, zip(*letters()))
wrong = []
for command in every_command("ri oko"):
    expected = run(*command, clean)
    assert expected.exit_code == 0 and len(expected.output.splitlines()) > 5, expected
    if run(*command, marked) != expected:
        wrong.append(command)

if run("list", clean, marked) != run("list", clean):
    wrong.append("a copy with marks is counted again")

small = folder_of([in_headers("Màmá")])
for phrase, mark in itertools.product(["ri ọ̀kọ̀ n’ile", " "], MARKS):
    if run("lookup", mark.join(["", *phrase, ""]), small) != run("lookup", phrase, small):
        wrong.append(f"lookup with {mark!a}")

if run("list", "--from", f"ma{MARKS}ma", "--subject", f"{MARKS}mama", small) != run("list", small):
    wrong.append("a filter")

assert not wrong, f"direction marks changed {len(wrong)} runs: {wrong}"
