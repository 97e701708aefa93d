"""The Python side of mail_reader.stet: opens mailboxes, and decodes each message's text."""
import base64
import binascii
import codecs
import email
import email.errors
import email.parser
import email.policy
import email.utils
import hashlib
import itertools
import mailbox
import os
import quopri
import re
from contextlib import closing, contextmanager, suppress
from html.parser import HTMLParser

from stet import Body, CantOpen, Contents, Mail

# Mailers often put one of these labels on UTF-8, or Latin-1's on Windows-1252. Each is tried in turn.
LIKELY_CHARSETS = {
    "ascii": ["utf-8"],
    "cp1252": ["utf-8", "cp1252"],
    "iso8859-1": ["utf-8", "cp1252", "iso8859-1"],
}
# The line before each message of an mbox file, such as "From mama Sat Mar 14 09:00:00 2026".
ENVELOPE = re.compile(rb"From \S+ +\w{3} \w{3} +\d+ \d\d:\d\d")
ENCRYPTED_TYPES = {"multipart/encrypted", "application/pkcs7-mime", "application/x-pkcs7-mime"}
TRANSFER_ENCODINGS = {"", "7bit", "7-bit", "8bit", "8-bit", "binary", "quoted-printable", "base64"}
# What mailers put around such a label: a comment, which may hold another, or a ";" and any parameters.
LABEL_EXTRAS = re.compile(r"\((?:[^()]|\([^()]*\))*\)|; ?(?:[\w-]+=.*)?$")
# These come unseen with pasted text. They're dropped as soon as it's decoded, since they would hide
# the spaces and line ends beside them. readings.stet drops the same ones from a phrase.
DIRECTION_MARKS = re.compile("[\u061c\u200e\u200f\u202a-\u202e\u2066-\u2069]")
# A no-break space after "Ã" is the second half of a garbled "à", which garbling.stet has to see.
SPACES = re.compile(r"(?!(?<=Ã)\xa0)\s+")


class Unreadable(Exception):
    """One message can't be decoded. The argument is the reason, in words for the user."""


def read(source):
    """The stamp is of what was read: a file's is taken first, and a folder's comes from the very bytes."""
    with reporting_errors():
        if not os.path.isdir(source):
            before = file_stamp(source)
            return Contents([parse(raw) for raw in raw_messages(source)], before)

        mail, digests = [], []
        for raw in raw_messages(source):
            mail.append(parse(raw))
            digests.append(digest(raw))
        return Contents(mail, "".join(digests))


def stamp(source):
    """A folder's stamp comes from its messages, since moving one to cur/ changes its name and times."""
    with reporting_errors():
        return "".join(map(digest, raw_messages(source))) if os.path.isdir(source) else file_stamp(source)


def file_stamp(path):
    """A mail program may put the mtime back after it saves, but it can't do that to the ctime."""
    stat = os.stat(path)
    return f"{stat.st_ino} {stat.st_size} {stat.st_mtime_ns} {stat.st_ctime_ns}"


def digest(raw):
    return hashlib.sha256(raw).hexdigest()


@contextmanager
def reporting_errors():
    try:
        yield
    except OSError as error:
        raise CantOpen((error.strerror or str(error)).lower()) from error
    except mailbox.NoSuchMailboxError as error:
        raise CantOpen("it has gone") from error


def raw_messages(source):
    source = os.path.realpath(source)  # The mailbox module would expand a "~", and misread "link/..".
    if os.path.isdir(source):
        return folder_messages(source)
    if os.path.exists(source) and not os.path.isfile(source):
        raise CantOpen("it has to be a file or a folder")
    return file_messages(source)


def folder_messages(folder):
    if all(os.path.isdir(os.path.join(folder, name)) for name in ("cur", "new")):
        maildir = mailbox.Maildir(folder, create=False)
        yield from (maildir_message(maildir, key) for key in maildir_keys(folder))
        return

    names = sorted(name for name in os.listdir(folder) if name.lower().endswith(".eml") and name[0] != ".")
    if not names:
        raise CantOpen("it isn't a Maildir, and has no .eml files")
    for name in names:
        with open(os.path.join(folder, name), "rb") as file:
            yield file.read()


def maildir_keys(folder):
    """The mailbox module lists cur/ before new/, so it misses a message that moves in between."""
    entries = (entry for name in ("new", "cur") for entry in os.scandir(os.path.join(folder, name)))
    names = (entry.name for entry in entries if not entry.is_dir() and not entry.name.startswith("."))
    return sorted({name.partition(mailbox.Maildir.colon)[0] for name in names})


def maildir_message(maildir, key):
    """An attempt fails if the message is renamed just then, as it may be for a move and again for a flag."""
    for _ in range(3):
        with suppress(KeyError, FileNotFoundError):
            return maildir.get_bytes(key)
    raise CantOpen("one of its messages has gone")


def file_messages(path):
    with open(path, "rb") as file:
        start = file.readline()
        is_mbox = not start or start.removeprefix(codecs.BOM_UTF8).startswith(b"From ")
        single = None if is_mbox else start + file.read()

    if is_mbox:
        yield from mbox_messages(path)
    elif has_headers(single):
        yield single
    else:
        raise CantOpen("it isn't an mbox file or a message")


def mbox_messages(path):
    """A letter's own line may begin with "From ". Some files put a ">" before it, and others don't."""
    pieces = []
    for piece in mbox_pieces(path):
        if pieces and (ENVELOPE.match(piece) or has_headers(piece)):
            yield b"\n\n".join(pieces)
            pieces = []
        pieces.append(re.sub(rb"\n>(>*From )", rb"\n\1", piece).rstrip(b"\r\n"))
    if pieces:
        yield b"\n\n".join(pieces)


def mbox_pieces(path):
    """Cuts the file before each line that begins with "From "."""
    with open(path, "rb") as file:
        # The mailbox module would skip a first message that has a byte-order mark before it.
        if first := b"".join(itertools.takewhile(lambda line: not line.startswith(b"From "), file)):
            yield first
    with closing(mailbox.mbox(path, create=False)) as mbox:
        yield from (mbox.get_bytes(key, from_=True) for key in mbox.keys())


def has_headers(raw):
    """Leaves the values and the body unparsed, so that a malformed message doesn't raise here."""
    headers = email.parser.BytesHeaderParser().parsebytes(raw.removeprefix(codecs.BOM_UTF8))
    return any(name in headers for name in ("From", "Date", "Subject", "Content-Type"))


def parse(raw):
    """Never raises, so that one damaged message doesn't hide the rest of its mailbox."""
    sender, date, subject = "", None, ""
    try:
        message = email.message_from_bytes(raw.removeprefix(codecs.BOM_UTF8), policy=email.policy.default)
        sender, date, subject = header(message, "from"), day_sent(message), header(message, "subject")
        if message.get_content_type() in ENCRYPTED_TYPES:
            raise Unreadable("it's encrypted")
        # Copies of a message differ in how many line ends their sources leave after it.
        body = Body.text(without_final_spaces(visible_text(message)))
    except Unreadable as error:
        body = Body.unreadable(str(error))
    except Exception as error:  # The email module raises many kinds on malformed mail.
        body = Body.unreadable(f"it's malformed ({type(error).__name__})")
    return Mail(sender, date, subject, body)


def without_final_spaces(text):
    spaces = SPACES.search(text, len(text.rstrip()))
    return text[: spaces.start()] if spaces else text


def header(message, name):
    """Reads any header as free text, since the address parser raises on some real addresses."""
    value = next((value for key, value in message.raw_items() if key.lower() == name), "")
    # A direction mark may be raw UTF-8, which the email module holds as escaped bytes, or in an encoded word.
    value = DIRECTION_MARKS.sub("", redecoded(value, "utf-8"))
    text = str(email.policy.default.header_fetch_parse("subject", redecoded(value, "ascii")))
    return " ".join(DIRECTION_MARKS.sub("", text).encode(errors="replace").decode().split())


def redecoded(value, charset):
    return value.encode(errors="surrogateescape").decode(charset, "surrogateescape")


def day_sent(message):
    try:
        return email.utils.parsedate_to_datetime(header(message, "date")).date().isoformat()
    except (ValueError, OverflowError):
        return None


def visible_text(part, is_cut_short=False, outer_encoding=""):
    """Returns the text that a reader sees in `part`, without attachments. `outer_encoding` is the nearest
    label on the parts around it, which has to be a known one if the text has none of its own."""
    if part.is_attachment():
        return ""
    content_type = part.get_content_type()  # Each call parses the header again.
    if content_type in ("text/plain", "text/html"):
        if is_cut_short:
            raise Unreadable("it's cut short")
        encoding = transfer_encoding(part)
        if (label := encoding or outer_encoding) not in TRANSFER_ENCODINGS:
            raise Unreadable(f"its transfer encoding, {label!a}, is unknown")
        text = decoded(part, encoding)
        return plain_text(part, text) if content_type == "text/plain" else html_text(text)
    if not content_type.startswith("multipart/"):
        return ""
    if not part.is_multipart():
        raise Unreadable("its parts can't be found")

    parts = list(part.iter_parts())
    unfinished = parts[-1] if has_defect(part, email.errors.CloseBoundaryNotFoundDefect) else None
    is_alternative = content_type == "multipart/alternative"
    if is_alternative:
        parts.sort(key=lambda each: each.get_content_type() != "text/plain")
    label = transfer_encoding(part) or outer_encoding
    texts = filter(str.strip, (visible_text(each, each is unfinished, label) for each in parts))
    return next(texts, "") if is_alternative else "\n\n".join(texts)


def plain_text(part, text):
    if str(part.get_param("format", "")).lower() != "flowed":
        return text

    # In RFC 3676, a line that ends in a space goes on, and with DelSp even in the middle of a word.
    # It never goes on into a quote, and a space at the start of a line is only padding.
    # Some mailers also leave a space after each heading of an earlier message, which has to keep its
    # own line. So the doubtful breaks are left for splitting.stet to judge, as in any wrapped text.
    joint = "" if str(part.get_param("delsp", "")).lower() == "yes" else " "
    lines = text.split("\n")
    pieces = []
    for line, following in zip(lines, lines[1:] + [""]):
        content = line.removeprefix(" ")
        is_near_quote = line.startswith(">") or following.startswith(">")
        is_mid_word = not joint and not content.endswith("  ")
        is_mid_sentence = following.lstrip()[:1].islower() and not content.rstrip().endswith((":", "-"))
        goes_on = content.endswith(" ") and content != "-- " and not is_near_quote
        goes_on = goes_on and (is_mid_word or is_mid_sentence)
        pieces.append(content[:-1] + joint if goes_on else content + "\n")
    return "".join(pieces)


def html_text(text):
    parser = HtmlText()
    # close() would turn an unfinished tag into text, in quadratic time. A line end flushes the rest.
    parser.feed(text + "\n")
    if parser.rawdata and not parser.hidden:
        raise Unreadable("it's cut short")
    return "".join(parser.pieces)


class Element:
    """Says whether the parser is inside some kind of element, by following it to its own end tag."""

    def __init__(self):
        self.tag, self.depth = None, 0

    def start(self, tag, is_of_kind):
        if not self.depth and is_of_kind:
            self.tag, self.depth = tag, 1
        elif self.depth and tag == self.tag:
            self.depth += 1

    def end(self, tag):
        if self.depth and tag == self.tag:
            self.depth -= 1

    def __bool__(self):
        return self.depth > 0


def has_style(tag, attrs, pattern):
    return tag in ("div", "span") and re.search(pattern, dict(attrs).get("style") or "", re.IGNORECASE)


class HtmlText(HTMLParser):
    """Turns HTML into plain text, in which a blockquote's lines begin with ">"."""

    # What's struck out can be seen, but the writer has taken it back.
    HIDDEN = {"script", "style", "title", "s", "strike", "del"}
    # A block that's missing here would join the words on either side into one that nobody wrote.
    BLOCKS = set(
        "address article aside blockquote caption center dd details div dl dt fieldset figcaption figure "
        "footer form h1 h2 h3 h4 h5 h6 header hr legend li main nav ol p pre section summary table td th "
        "tr ul".split()
    )

    def __init__(self):
        super().__init__()
        self.pieces = []
        self.hidden, self.quoted, self.preformatted = Element(), Element(), Element()

    def handle_starttag(self, tag, attrs):
        self.hidden.start(tag, tag in self.HIDDEN or has_style(tag, attrs, "line-through"))
        self.quoted.start(tag, tag == "blockquote")
        self.preformatted.start(tag, tag == "pre" or has_style(tag, attrs, r"white-space\s*:\s*pre"))
        if tag == "br":
            self.pieces.append("\n")
        elif tag == "img":
            self.pieces.append(" ")
        elif tag in self.BLOCKS:
            self.pieces.append("\n\n")

    def handle_endtag(self, tag):
        for element in (self.hidden, self.quoted, self.preformatted):
            element.end(tag)
        if tag in self.BLOCKS:
            self.pieces.append("\n\n")

    def handle_data(self, data):
        data = DIRECTION_MARKS.sub("", data)  # An entity such as &lrm; has only now been decoded.
        if self.hidden or not data:
            return
        text = SPACES.sub(" ", data)
        if self.quoted:
            self.pieces.append(f"> {text}\n")
        else:
            self.pieces.append(data if self.preformatted else text)


def has_defect(part, kind):
    return any(isinstance(defect, kind) for defect in part.defects)


def transfer_encoding(part):
    return LABEL_EXTRAS.sub(" ", header(part, "content-transfer-encoding")).strip(' "').lower()


def payload_of(part, encoding):
    """Undoes the transfer encoding, which the email module skips if its label has so much as a space."""
    if encoding in ("base64", "quoted-printable"):
        del part["content-transfer-encoding"]
    payload = part.get_payload(decode=True)

    # After a line that isn't a header, the rest of them are taken for the body.
    if has_defect(part, email.errors.MissingHeaderBodySeparatorDefect):
        if re.search(rb"(?im)^content-[\w-]+:", payload):
            raise Unreadable("its headers are damaged")

    if encoding == "quoted-printable":
        return quopri.decodestring(re.sub(rb"=[ \t]+(?=\r?\n)", b"=", payload))
    if encoding == "base64":
        try:
            return base64.b64decode(b"".join(payload.split()), validate=True)
        except binascii.Error:
            raise Unreadable("its base64 is damaged") from None
    return payload


def decoded(part, encoding):
    payload = payload_of(part, encoding)
    label = part.get_content_charset() or "us-ascii"
    try:
        charset = codecs.lookup(label).name
    except LookupError:
        raise Unreadable(f"its character set, {label!a}, is unknown") from None

    for attempt in LIKELY_CHARSETS.get(charset, [charset]):
        try:
            text = payload.decode(attempt)
            text.encode()  # UTF-7 can hold half of a surrogate pair.
        except UnicodeError:
            continue
        return DIRECTION_MARKS.sub("", text).replace("\r\n", "\n").replace("\r", "\n")
    raise Unreadable(f"its text isn't valid {label}")
