#!/usr/bin/env python3
"""Sends a sentence in many encodings, as mailers and gateways leave them. Each message has to give a
card for exactly the word that was written, unless it's reported as left out."""
import base64
import itertools

from helpers import check_answers, in_html, message, multipart, word

numbers = itertools.count()


def base64_lines(data, width, line_end):
    return wrapped(base64.b64encode(data).decode(), width * 4, line_end)


def quoted_printable_lines(data, width, line_end):
    return wrapped("".join(f"={byte:02X}" for byte in data), width * 3, "=" + line_end)


def wrapped(text, width, line_end):
    return line_end.join(text[at : at + width] for at in range(0, len(text), width))


ENCODINGS = {"base64": base64_lines, "quoted-printable": quoted_printable_lines}
PLAIN_LABELS = ["7bit", "7-bit", "8bit", "8-bit", "binary", ""]
LABEL_STYLES = [" {}", "{}", " {} ", "\t{}\t", "\n {}", " {};", " {}; a=b", " {} (text)", " (a (b)) {}", ' "{}"']


def labeled(label):
    return f"Content-Transfer-Encoding:{label}\n"


def whole_messages():
    """However it's labeled and wrapped, MIME says that this is the same text."""
    line_ends = ["\n", "\r\n", " \n", "\t \r\n"]
    for name, label, case, width, line_end in itertools.product(
        ENCODINGS, LABEL_STYLES, [str.lower, str.upper], [1, 2, 19], line_ends
    ):
        written = word(next(numbers))
        body = ENCODINGS[name](f"Mo {written}.".encode(), width, line_end)
        yield message(body, headers=labeled(label.format(case(name)))), {written}

    for name, label, case in itertools.product(PLAIN_LABELS, LABEL_STYLES, [str.lower, str.upper]):
        written = word(next(numbers))
        yield message(f"Mo {written}.", headers=labeled(label.format(case(name)))), {written}


def unknown_labels():
    """Each label that's one slip of a key from a known one, and some that mailers have used."""
    known = {*ENCODINGS, *PLAIN_LABELS}
    labels = {"x-uuencode", "uuencode", "uue", "utf-8", "8bit base64", "7bit, base64", "'base64'", "8bit; base64"}
    for name in known:
        for at, skipped, typed in itertools.product(range(len(name) + 1), [0, 1], ["", *"x-_ ./(é"]):
            labels.add((name[:at] + typed + name[at + skipped :]).strip())
    for label, content_type in itertools.product(sorted(labels - known), ["text/plain", "text/html"]):
        yield message(f"Mo {word(next(numbers))}.", content_type, labeled(label)), None


def unknown_labels_in_parts():
    """A label matters just where it's the nearest one to some text that's read."""
    unknown = labeled(" quoted_printable")
    other = "Mo r=C3=AD i."
    text, html = message(other, headers=unknown), message(other, "text/html", unknown)
    for layout, is_read in [
        (lambda own: multipart("mixed", [own, text]), False),
        (lambda own: multipart("mixed", [own, multipart("alternative", [message(" "), html])]), False),
        (lambda own: multipart("alternative", [own.replace(b"text/plain", b"text/html"), text]), False),
        (lambda own: multipart("mixed", [own, multipart("related", [message(other)])], unknown), False),
        (lambda own: multipart("mixed", [own], unknown), True),
        (lambda own: multipart("alternative", [html, own]), True),
        (lambda own: multipart("mixed", [own, message(other, "image/png", unknown)]), True),
        (lambda own: multipart("mixed", [own, message(text, "message/rfc822")]), True),
        (lambda own: multipart("mixed", [own, b"Content-Disposition: attachment\n" + text]), True),
    ]:
        written = word(next(numbers))
        yield layout(message(f"Mo {written}.", headers=labeled(" 8bit"))), {written} if is_read else None


def cut_messages():
    """A message in parts is cut at each byte of its text, and base64 wherever that can be seen."""
    for name in [*ENCODINGS, "8bit"]:
        sentence = f"Mo {word(next(numbers))}.".encode()
        body = ENCODINGS[name](sentence, 19, "\n").encode() if name in ENCODINGS else sentence
        label = labeled(f" {name}")
        for size in range(len(body) + 1):
            part = message(body[:size], headers=label)
            if name == "base64" and size % 4:
                yield part, None
            for outer in ["alternative", "mixed"]:
                inner = message(b"--in\n" + part, "multipart/related; boundary=in")
                yield message(b"--b\n" + part, f"multipart/{outer}; boundary=b"), None
                yield message(b"--b\n" + inner, f"multipart/{outer}; boundary=b"), None


def messages_cut_after_their_text():
    for outer, last_type in [("alternative", "text/html"), ("mixed", "image/png")]:
        written = word(next(numbers))
        body = b"--b\n" + message(f"Mo {written}.") + b"\n--b\n" + message("<p>Mo", last_type)
        yield message(body, f"multipart/{outer}; boundary=b"), {written}


def unfinished_html():
    for opening, count in itertools.product(["<a ", '<a b="', "</a ", "<!--", "<!x", "<?"], [1, 5000]):
        yield in_html(f"<p>Mo {word(next(numbers))}.</p>{opening * count}"), None
    for ending in ["", "<", "<3", " &", " R&B", "<style>p {"]:
        written = word(next(numbers))
        yield in_html(f"<p>Mo {written}. {ending}"), {written}


check_answers(
    [
        *whole_messages(),
        *unknown_labels(),
        *unknown_labels_in_parts(),
        *cut_messages(),
        *messages_cut_after_their_text(),
        *unfinished_html(),
    ]
)
