"""Opens an mbox file, a Maildir, a single message or a folder of .eml files, and gives each message's bytes."""
import codecs
import email.parser
import itertools
import mailbox
import os
import re
from contextlib import closing, contextmanager, suppress

from stet import CantOpen

# The line before each message of an mbox file, such as "From mama Sat Mar 14 09:00:00 2026".
ENVELOPE = re.compile(rb"From \S+ +\w{3} \w{3} +\d+ \d\d:\d\d")


@contextmanager
def reporting_errors():
    try:
        yield
    except OSError as error:
        raise CantOpen((error.strerror or str(error)).lower()) from error
    except mailbox.NoSuchMailboxError as error:
        raise CantOpen("it has gone") from error


def raw_messages(source):
    source = os.path.realpath(source)  # The mailbox module would expand a "~", and misread "link/..".
    if os.path.isdir(source):
        return folder_messages(source)
    if os.path.exists(source) and not os.path.isfile(source):
        raise CantOpen("it has to be a file or a folder")
    return file_messages(source)


def folder_messages(folder):
    if all(os.path.isdir(os.path.join(folder, name)) for name in ("cur", "new")):
        maildir = mailbox.Maildir(folder, create=False)
        yield from (maildir_message(maildir, key) for key in maildir_keys(folder))
        return

    names = sorted(name for name in os.listdir(folder) if name.lower().endswith(".eml") and name[0] != ".")
    if not names:
        raise CantOpen("it isn't a Maildir, and has no .eml files")
    for name in names:
        with open(os.path.join(folder, name), "rb") as file:
            yield file.read()


def maildir_keys(folder):
    """The mailbox module lists cur/ before new/, so it misses a message that moves in between."""
    entries = (entry for name in ("new", "cur") for entry in os.scandir(os.path.join(folder, name)))
    names = (entry.name for entry in entries if not entry.is_dir() and not entry.name.startswith("."))
    return sorted({name.partition(mailbox.Maildir.colon)[0] for name in names})


def maildir_message(maildir, key):
    """An attempt fails if the message is renamed just then, as it may be for a move and again for a flag."""
    for _ in range(3):
        with suppress(KeyError, FileNotFoundError):
            return maildir.get_bytes(key)
    raise CantOpen("one of its messages has gone")


def file_messages(path):
    with open(path, "rb") as file:
        start = file.readline()
        is_mbox = not start or start.removeprefix(codecs.BOM_UTF8).startswith(b"From ")
        single = None if is_mbox else start + file.read()

    if is_mbox:
        yield from mbox_messages(path)
    elif has_headers(single):
        yield single
    else:
        raise CantOpen("it isn't an mbox file or a message")


def mbox_messages(path):
    """A letter's own line may begin with "From ". Some files put a ">" before it, and others don't."""
    pieces = []
    for piece in mbox_pieces(path):
        if pieces and (ENVELOPE.match(piece) or has_headers(piece)):
            yield b"\n\n".join(pieces)
            pieces = []
        pieces.append(re.sub(rb"\n>(>*From )", rb"\n\1", piece).rstrip(b"\r\n"))
    if pieces:
        yield b"\n\n".join(pieces)


def mbox_pieces(path):
    """Cuts the file before each line that begins with "From "."""
    with open(path, "rb") as file:
        # The mailbox module would skip a first message that has a byte-order mark before it.
        if first := b"".join(itertools.takewhile(lambda line: not line.startswith(b"From "), file)):
            yield first
    with closing(mailbox.mbox(path, create=False)) as mbox:
        yield from (mbox.get_bytes(key, from_=True) for key in mbox.keys())


def has_headers(raw):
    """Leaves the values and the body unparsed, so that a malformed message doesn't raise here."""
    headers = email.parser.BytesHeaderParser().parsebytes(raw.removeprefix(codecs.BOM_UTF8))
    return any(name in headers for name in ("From", "Date", "Subject", "Content-Type"))
