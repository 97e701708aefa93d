#!/usr/bin/env python3
"""Sends a sentence in many encodings, as mailers and gateways leave them. Each message has to give a
card for exactly the word that was written, unless it's reported as left out."""
import base64
import itertools

from letters import check_answers, message, word

numbers = itertools.count()


def in_base64(data, width, line_end):
    return wrapped(base64.b64encode(data).decode(), width * 4, line_end)


def in_quoted_printable(data, width, line_end):
    return wrapped("".join(f"={byte:02X}" for byte in data), width * 3, "=" + line_end)


def wrapped(text, width, line_end):
    return line_end.join(text[at : at + width] for at in range(0, len(text), width))


ENCODINGS = {"base64": in_base64, "quoted-printable": in_quoted_printable}


def whole_messages():
    """However it's labeled and wrapped, MIME says that this is the same text."""
    labels = [" {}", "{}", " {} ", "\t{}\t", "\n {}", " {};", " {} (text)", ' "{}"']
    line_ends = ["\n", "\r\n", " \n", "\t \r\n"]
    for name, label, case, width, line_end in itertools.product(
        ENCODINGS, labels, [str.lower, str.upper], [1, 2, 19], line_ends
    ):
        written = word(next(numbers))
        body = ENCODINGS[name](f"Mo {written}.".encode(), width, line_end)
        yield message(body, headers=f"Content-Transfer-Encoding:{label.format(case(name))}\n"), {written}


def cut_messages():
    """A message in parts is cut at each byte of its text, and base64 wherever that can be seen."""
    for name in [*ENCODINGS, "8bit"]:
        sentence = f"Mo {word(next(numbers))}.".encode()
        body = ENCODINGS[name](sentence, 19, "\n").encode() if name in ENCODINGS else sentence
        label = f"Content-Transfer-Encoding: {name}\n"
        for size in range(len(body) + 1):
            part = message(body[:size], headers=label)
            if name == "base64" and size % 4:
                yield part, None
            for outer in ["alternative", "mixed"]:
                inner = message(b"--in\n" + part, "multipart/related; boundary=in")
                yield message(b"--b\n" + part, f"multipart/{outer}; boundary=b"), None
                yield message(b"--b\n" + inner, f"multipart/{outer}; boundary=b"), None


def messages_cut_after_their_text():
    for outer, last_type in [("alternative", "text/html"), ("mixed", "image/png")]:
        written = word(next(numbers))
        body = b"--b\n" + message(f"Mo {written}.") + b"\n--b\n" + message("<p>Mo", last_type)
        yield message(body, f"multipart/{outer}; boundary=b"), {written}


def unfinished_html():
    for opening, count in itertools.product(["<a ", '<a b="', "</a ", "<!--", "<!x", "<?"], [1, 5000]):
        yield message(f"<p>Mo {word(next(numbers))}.</p>{opening * count}", "text/html"), None
    for ending in ["", "<", "<3", " &", " R&B", "<style>p {"]:
        written = word(next(numbers))
        yield message(f"<p>Mo {written}. {ending}", "text/html"), {written}


check_answers([*whole_messages(), *cut_messages(), *messages_cut_after_their_text(), *unfinished_html()])
