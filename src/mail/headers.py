"""Reads the headers of a message, or of one of its parts."""
import email.policy
import email.utils
import re

from .cleaning import without_direction_marks

# What mailers put around an encoding's name: a comment, which may hold another, or a ";" and any parameters.
LABEL_EXTRAS = re.compile(r"\((?:[^()]|\([^()]*\))*\)|; ?(?:[\w-]+=.*)?$")


def header(message, name):
    """Reads any header as free text, since the address parser raises on some real addresses."""
    value = next((value for key, value in message.raw_items() if key.lower() == name), "")
    # A direction mark may be raw UTF-8, which the email module holds as escaped bytes, or in an encoded word.
    value = without_direction_marks(redecoded(value, "utf-8"))
    text = str(email.policy.default.header_fetch_parse("subject", redecoded(value, "ascii")))
    return " ".join(without_direction_marks(text).encode(errors="replace").decode().split())


def redecoded(value, charset):
    return value.encode(errors="surrogateescape").decode(charset, "surrogateescape")


def day_sent(message):
    try:
        return email.utils.parsedate_to_datetime(header(message, "date")).date().isoformat()
    except (ValueError, OverflowError):
        return None


def transfer_encoding(part):
    return LABEL_EXTRAS.sub(" ", header(part, "content-transfer-encoding")).strip(' "').lower()
