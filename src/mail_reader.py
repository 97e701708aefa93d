"""The Python side of mail_reader.stet: opens mailboxes, and decodes each message's text."""
import codecs
import email
import email.errors
import email.policy
import email.utils
import mailbox
import os
from contextlib import closing

from stet import Body, CantOpen, Mail

# Mailers often put one of these labels on UTF-8.
DEFAULT_CHARSETS = {"ascii", "iso8859-1", "cp1252"}
BASE64_DAMAGE = (email.errors.InvalidBase64CharactersDefect, email.errors.InvalidBase64LengthDefect)


class Unreadable(Exception):
    """One message can't be decoded. The argument is the reason, in words for the user."""


def read(source):
    try:
        return [parse(raw) for raw in raw_messages(source)]
    except OSError as error:
        raise CantOpen((error.strerror or str(error)).lower()) from error


def raw_messages(source):
    if os.path.isdir(source):
        return folder_messages(source)
    if os.path.exists(source) and not os.path.isfile(source):
        raise CantOpen("it has to be a file or a folder")
    return file_messages(source)


def folder_messages(folder):
    if all(os.path.isdir(os.path.join(folder, name)) for name in ("cur", "new")):
        maildir = mailbox.Maildir(folder, create=False)
        yield from (maildir.get_bytes(key) for key in sorted(maildir.keys()) if not key.startswith("."))
        return

    names = sorted(name for name in os.listdir(folder) if name.lower().endswith(".eml") and name[0] != ".")
    if not names:
        raise CantOpen("it isn't a Maildir, and has no .eml files")
    for name in names:
        with open(os.path.join(folder, name), "rb") as file:
            yield file.read()


def file_messages(path):
    with open(path, "rb") as file:
        start = file.read(5)
        single = None if start in (b"From ", b"") else start + file.read()

    if single is None:
        with closing(mailbox.mbox(path, create=False)) as mbox:
            yield from (mbox.get_bytes(key) for key in mbox.keys())
    elif any(name in message_from(single) for name in ("From", "Date", "Subject", "Content-Type")):
        yield single
    else:
        raise CantOpen("it isn't an mbox file or a message")


def message_from(raw):
    return email.message_from_bytes(raw.removeprefix(codecs.BOM_UTF8), policy=email.policy.default)


def parse(raw):
    """Never raises, so that one damaged message doesn't hide the rest of its mailbox."""
    sender, date, subject = "", None, ""
    try:
        message = message_from(raw)
        sender, date, subject = header(message, "from"), day_sent(message), header(message, "subject")
        body = Body.text(own_text(message))
    except Unreadable as error:
        body = Body.unreadable(str(error))
    except Exception as error:  # The email module raises many kinds on malformed mail.
        body = Body.unreadable(f"it's malformed ({type(error).__name__})")
    return Mail(sender, date, subject, body)


def header(message, name):
    """Reads any header as free text, since the address parser raises on some real addresses."""
    value = next((value for key, value in message.raw_items() if key.lower() == name), "")
    text = str(email.policy.default.header_fetch_parse("subject", value))
    return " ".join(text.encode(errors="replace").decode().split())


def day_sent(message):
    try:
        return email.utils.parsedate_to_datetime(header(message, "date")).date().isoformat()
    except (ValueError, OverflowError):
        return None


def own_text(part):
    """Returns the text that a reader sees in `part`, without attachments."""
    if part.is_attachment():
        return ""
    if part.get_content_type() == "text/plain":
        return plain_text(part)
    if part.get_content_maintype() != "multipart":
        return ""
    if not part.is_multipart():
        raise Unreadable("its parts can't be found")

    texts = filter(str.strip, map(own_text, part.iter_parts()))
    if part.get_content_subtype() == "alternative":
        return next(texts, "")
    return "\n\n".join(texts)


def plain_text(part):
    text = decoded(part)
    if str(part.get_param("format", "")).lower() != "flowed":
        return text

    # In RFC 3676, a line that ends in a space goes on, and with DelSp even in the middle of a word.
    joint = "" if str(part.get_param("delsp", "")).lower() == "yes" else " "
    return "".join(
        line[:-1] + joint if line.endswith(" ") and line != "-- " and line[0] != ">" else line + "\n"
        for line in text.split("\n")
    )


def decoded(part):
    payload = part.get_payload(decode=True)
    if any(isinstance(defect, BASE64_DAMAGE) for defect in part.defects):
        raise Unreadable("its base64 is damaged")

    label = part.get_content_charset() or "us-ascii"
    try:
        charset = codecs.lookup(label).name
    except LookupError:
        raise Unreadable(f"its character set, {label!a}, is unknown") from None

    for attempt in ["utf-8", charset] if charset in DEFAULT_CHARSETS else [charset]:
        try:
            text = payload.decode(attempt)
            text.encode()  # UTF-7 can hold half of a surrogate pair.
        except UnicodeError:
            continue
        return text.replace("\r\n", "\n").replace("\r", "\n")
    raise Unreadable(f"its text isn't valid {label}")
