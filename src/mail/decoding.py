"""Decodes a message's MIME: picks the parts that a reader sees, and undoes their encodings."""
import base64
import binascii
import codecs
import email
import email.errors
import email.policy
import quopri
import re

from stet import Body, Mail

from .cleaning import without_direction_marks, without_final_spaces
from .errors import Unreadable
from .headers import day_sent, header, transfer_encoding
from .html_text import html_text

# Mailers often put one of these labels on UTF-8, or Latin-1's on Windows-1252. Each is tried in turn.
LIKELY_CHARSETS = {
    "ascii": ["utf-8"],
    "cp1252": ["utf-8", "cp1252"],
    "iso8859-1": ["utf-8", "cp1252", "iso8859-1"],
}
ENCRYPTED_TYPES = {"multipart/encrypted", "application/pkcs7-mime", "application/x-pkcs7-mime"}
TRANSFER_ENCODINGS = {"", "7bit", "7-bit", "8bit", "8-bit", "binary", "quoted-printable", "base64"}


def parse(raw):
    """Never raises, so that one damaged message doesn't hide the rest of its mailbox."""
    sender, date, subject = "", None, ""
    try:
        message = email.message_from_bytes(raw.removeprefix(codecs.BOM_UTF8), policy=email.policy.default)
        sender, date, subject = header(message, "from"), day_sent(message), header(message, "subject")
        if message.get_content_type() in ENCRYPTED_TYPES:
            raise Unreadable("it's encrypted")
        # Copies of a message differ in how many line ends their sources leave after it.
        body = Body.text(without_final_spaces(visible_text(message)))
    except Unreadable as error:
        body = Body.unreadable(str(error))
    except Exception as error:  # The email module raises many kinds on malformed mail.
        body = Body.unreadable(f"it's malformed ({type(error).__name__})")
    return Mail(sender, date, subject, body)


def visible_text(part, is_cut_short=False, outer_encoding=""):
    """Returns the text that a reader sees in `part`, without attachments. `outer_encoding` is the nearest
    label on the parts around it, which has to be a known one if the text has none of its own."""
    if part.is_attachment():
        return ""
    content_type = part.get_content_type()  # Each call parses the header again.
    if content_type in ("text/plain", "text/html"):
        if is_cut_short:
            raise Unreadable("it's cut short")
        encoding = transfer_encoding(part)
        if (label := encoding or outer_encoding) not in TRANSFER_ENCODINGS:
            raise Unreadable(f"its transfer encoding, {label!a}, is unknown")
        text = decoded(part, encoding)
        return plain_text(part, text) if content_type == "text/plain" else html_text(text)
    if not content_type.startswith("multipart/"):
        return ""
    if not part.is_multipart():
        raise Unreadable("its parts can't be found")

    parts = list(part.iter_parts())
    unfinished = parts[-1] if has_defect(part, email.errors.CloseBoundaryNotFoundDefect) else None
    is_alternative = content_type == "multipart/alternative"
    if is_alternative:
        parts.sort(key=lambda each: each.get_content_type() != "text/plain")
    label = transfer_encoding(part) or outer_encoding
    texts = filter(str.strip, (visible_text(each, each is unfinished, label) for each in parts))
    return next(texts, "") if is_alternative else "\n\n".join(texts)


def decoded(part, encoding):
    payload = payload_of(part, encoding)
    label = part.get_content_charset() or "us-ascii"
    try:
        charset = codecs.lookup(label).name
    except LookupError:
        raise Unreadable(f"its character set, {label!a}, is unknown") from None

    for attempt in LIKELY_CHARSETS.get(charset, [charset]):
        try:
            text = payload.decode(attempt)
            text.encode()  # UTF-7 can hold half of a surrogate pair.
        except UnicodeError:
            continue
        return without_direction_marks(text).replace("\r\n", "\n").replace("\r", "\n")
    raise Unreadable(f"its text isn't valid {label}")


def payload_of(part, encoding):
    """Undoes the transfer encoding, which the email module skips if its label has so much as a space."""
    if encoding in ("base64", "quoted-printable"):
        del part["content-transfer-encoding"]
    payload = part.get_payload(decode=True)

    # After a line that isn't a header, the rest of them are taken for the body.
    if has_defect(part, email.errors.MissingHeaderBodySeparatorDefect):
        if re.search(rb"(?im)^content-[\w-]+:", payload):
            raise Unreadable("its headers are damaged")

    if encoding == "quoted-printable":
        return quopri.decodestring(re.sub(rb"=[ \t]+(?=\r?\n)", b"=", payload))
    if encoding == "base64":
        try:
            return base64.b64decode(b"".join(payload.split()), validate=True)
        except binascii.Error:
            raise Unreadable("its base64 is damaged") from None
    return payload


def has_defect(part, kind):
    return any(isinstance(defect, kind) for defect in part.defects)


def plain_text(part, text):
    if str(part.get_param("format", "")).lower() != "flowed":
        return text

    # In RFC 3676, a line that ends in a space goes on, and with DelSp even in the middle of a word.
    # It never goes on into a quote, and a space at the start of a line is only padding.
    # Some mailers also leave a space after each heading of an earlier message, which has to keep its
    # own line. So the doubtful breaks are left for sentence_splitting.stet to judge, as in any wrapped text.
    joint = "" if str(part.get_param("delsp", "")).lower() == "yes" else " "
    lines = text.split("\n")
    pieces = []
    for line, following in zip(lines, lines[1:] + [""]):
        content = line.removeprefix(" ")
        is_near_quote = line.startswith(">") or following.startswith(">")
        is_mid_word = not joint and not content.endswith("  ")
        is_mid_sentence = following.lstrip()[:1].islower() and not content.rstrip().endswith((":", "-"))
        goes_on = content.endswith(" ") and content != "-- " and not is_near_quote
        goes_on = goes_on and (is_mid_word or is_mid_sentence)
        pieces.append(content[:-1] + joint if goes_on else content + "\n")
    return "".join(pieces)
