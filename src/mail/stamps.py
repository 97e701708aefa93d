"""Stamps a source, so that a change to its mail can be noticed."""
import hashlib
import os

from .sources import raw_messages


def current_stamp(source):
    return folder_stamp(source) if os.path.isdir(source) else file_stamp(source)


def read_and_stamp(source, on_message):
    """Passes on each message's bytes. If `current_stamp` later gives the same stamp, they were the whole mail."""
    if os.path.isdir(source):
        return folder_stamp(source, on_message)

    stamp = file_stamp(source)  # This comes first, or it would hide a change made during the reading.
    for raw in raw_messages(source):
        on_message(raw)
    return stamp


def file_stamp(path):
    """A mail program may put the mtime back after it saves, but it can't do that to the ctime."""
    stat = os.stat(path)
    return f"{stat.st_ino} {stat.st_size} {stat.st_mtime_ns} {stat.st_ctime_ns}"


def folder_stamp(folder, on_message=lambda raw: None):
    """It comes from the very bytes that are passed on, since moving a message to cur/ changes its name and times."""
    digests = []
    for raw in raw_messages(folder):
        on_message(raw)
        digests.append(hashlib.sha256(raw).hexdigest())
    return "".join(digests)
