"""Reads the headers of a message, or of one of its parts."""
import email.headerregistry
import email.policy
import email.utils
import re

from .cleaning import DIRECTION_MARKS, without_direction_marks

# Parses every header as free text, since the address parser raises on some real addresses.
FREE_TEXT = email.policy.default.clone(header_factory=email.headerregistry.HeaderRegistry(use_default_map=False))
# Until a header is parsed, the email module holds each byte of its raw UTF-8 as an escape.
RAW_DIRECTION_MARK = re.compile("|".join(mark.encode().decode("ascii", "surrogateescape") for mark in DIRECTION_MARKS))
# What mailers put around an encoding's name: a comment, which may hold another, or a ";" and any parameters.
LABEL_EXTRAS = re.compile(r"\((?:[^()]|\([^()]*\))*\)|; ?(?:[\w-]+=.*)?$")


def header(message, name):
    """Returns the first header of that name as one line of text, which is empty if there's none."""
    raw = next((value for key, value in message.raw_items() if key.lower() == name), "")

    # A direction mark may break up an encoded word, or be encoded in one, so they go both before and after.
    decoded = FREE_TEXT.header_fetch_parse(name, RAW_DIRECTION_MARK.sub("", raw))
    text = without_direction_marks(str(decoded))
    return " ".join(with_surrogates_replaced(text).split())


def with_surrogates_replaced(text):
    """Stet's text can't hold half of a surrogate pair."""
    return text.encode(errors="replace").decode()


def day_sent(message):
    try:
        return email.utils.parsedate_to_datetime(header(message, "date")).date().isoformat()
    except (ValueError, OverflowError):
        return None


def transfer_encoding(part):
    return LABEL_EXTRAS.sub(" ", header(part, "content-transfer-encoding")).strip(' "').lower()
