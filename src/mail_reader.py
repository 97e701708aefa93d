"""The Python side of mail_reader.stet. The modules in mail/ do the work."""
import os

from mail.decoding import parse
from mail.sources import raw_messages, reporting_errors
from mail.stamps import digest, file_stamp
from stet import Contents


def read(source):
    """The stamp is of what was read: a file's is taken first, and a folder's comes from the very bytes."""
    with reporting_errors():
        if not os.path.isdir(source):
            before = file_stamp(source)
            return Contents([parse(raw) for raw in raw_messages(source)], before)

        mail, digests = [], []
        for raw in raw_messages(source):
            mail.append(parse(raw))
            digests.append(digest(raw))
        return Contents(mail, "".join(digests))


def stamp(source):
    """A folder's stamp comes from its messages, since moving one to cur/ changes its name and times."""
    with reporting_errors():
        return "".join(map(digest, raw_messages(source))) if os.path.isdir(source) else file_stamp(source)
