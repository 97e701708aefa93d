#!/usr/bin/env python3
"""Sends a sentence in many encodings, as mailers and gateways leave them. Each message has to give a
card for exactly the word that was written, unless it's reported as left out."""
import base64
import itertools

from letters import check_answers, message, word

numbers = itertools.count()


def in_base64(data, width, line_end):
    return wrapped(base64.b64encode(data).decode(), width * 4, line_end)


def in_quoted_printable(data, width, line_end):
    return wrapped("".join(f"={byte:02X}" for byte in data), width * 3, "=" + line_end)


def wrapped(text, width, line_end):
    return line_end.join(text[at : at + width] for at in range(0, len(text), width))


ENCODINGS = {"base64": in_base64, "quoted-printable": in_quoted_printable}


def whole_messages():
    """However it's labeled and wrapped, MIME says that this is the same text."""
    labels = [" {}", "{}", " {} ", "\t{}\t", "\n {}", " {};", " {} (text)", ' "{}"']
    line_ends = ["\n", "\r\n", " \n", "\t \r\n"]
    for name, label, case, width, line_end in itertools.product(
        ENCODINGS, labels, [str.lower, str.upper], [1, 2, 19], line_ends
    ):
        written = word(next(numbers))
        body = ENCODINGS[name](f"Mo {written}.".encode(), width, line_end)
        yield message(body, headers=f"Content-Transfer-Encoding:{label.format(case(name))}\n"), {written}


check_answers(list(whole_messages()))
