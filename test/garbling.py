#!/usr/bin/env python3
"""Has Python's own codecs garble each marked letter, and sends it in each way that mail can carry it.
The message has to be reported, unless the garbling is quoted. Other text has to be read as it is."""
import itertools
import unicodedata

from helpers import check_answers, in_html, in_utf_16, message, word

TONES = "\u0300\u0301\u0302\u0303\u0304\u030c"
UNDERDOTS = "\u0323\u0329\u0327\u0326\u0328\u0331"
EVERYDAY = "àáèéìíòóùúẹọṣńǹḿ"
MARKED = [
    *EVERYDAY,
    *(vowel + tone for vowel in "aeiouẹọ" for tone in TONES),
    *(nasal + "\u0304" for nasal in "mn"),
    *(letter + underdot for letter in "eos" for underdot in UNDERDOTS),
]
numbers = itertools.count()


def as_latin_1(text):
    return text.encode().decode("latin-1")


def as_windows_1252(text):
    """Five bytes have no character there, and a browser reads those as Latin-1."""
    return "".join(bytes([byte]).decode("cp1252", "ignore") or chr(byte) for byte in text.encode())


def in_ascii_html(text):
    return in_html(text.replace("\n", "<br>").encode("ascii", "xmlcharrefreplace"))


def flowed(text):
    return message(text, "text/plain; charset=utf-8; format=flowed")


def every_letter():
    for letter, case, form in itertools.product(MARKED, [str.lower, str.upper], ["NFC", "NFD"]):
        typed = unicodedata.normalize(form, case(letter))
        for garble in [as_latin_1, as_windows_1252]:
            yield message(f"Mo {word(next(numbers))}. Mo b{garble(typed)}ba."), None

        # One byte of Latin-1 stops the rest from being read as UTF-8.
        for label in ["iso-8859-1", "windows-1252"]:
            yield message(f"Mo b{typed}ba.\n\n".encode() + b"\xa9 2026", f"text/plain; charset={label}"), None


def every_carrier():
    """The second half of a garbled "à" is a no-break space, and that of "í" is invisible."""
    for letter, send in itertools.product(EVERYDAY, [message, in_ascii_html, in_utf_16, flowed]):
        garbled = as_windows_1252(letter)
        for ending in ["ba.", " ni.", "", "\n", "\nMo de."]:
            yield send(f"Mo {word(next(numbers))}. Mo b{garbled}{ending}"), None
        for quoting in ["> ", "On Monday, Sam wrote:\n", "-----Original Message-----\n"]:
            written = word(next(numbers))
            yield send(f"Mo {written}.\n\n{quoting}Mo b{garbled}ba."), {written}


def bytes_that_windows_1252_lacks():
    for letter in "ọÁÍ":
        yield message(f"Mo {word(next(numbers))}. Mo b{letter.encode().decode('cp1252', 'replace')}ba."), None


def true_latin_1():
    """Some of these pairs of a letter and a sign are also the UTF-8 of some other letter."""
    signs = ["»", "”", "’", "…", "\u00a0", "»…", "»”", "»\u00a0", "—", "©"]
    for letter, case, sign in itertools.product("àáèéìíòóùú", [str.lower, str.upper], signs):
        if case(letter) + sign in ("È©", "Ì©"):
            continue  # These are just how a cedilla on e and a line below look when they're garbled.
        written = word(next(numbers)).replace("kọ̀", "kò")
        text = f"Mo {written}. The word is «b{case(letter)}{sign} I think."
        yield message(text.encode("cp1252"), "text/plain; charset=iso-8859-1"), {written}


def other_garbling():
    for other in "’©üçñ😊":
        written = word(next(numbers))
        yield message(f"Mo {written}. The sign is {as_windows_1252(other)} I think."), {written}


check_answers(
    [*every_letter(), *every_carrier(), *bytes_that_windows_1252_lacks(), *true_latin_1(), *other_garbling()]
)
