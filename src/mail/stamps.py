"""Stamps a source, so that a change to its mail can be noticed."""
import hashlib
import os


def file_stamp(path):
    """A mail program may put the mtime back after it saves, but it can't do that to the ctime."""
    stat = os.stat(path)
    return f"{stat.st_ino} {stat.st_size} {stat.st_mtime_ns} {stat.st_ctime_ns}"


def digest(raw):
    return hashlib.sha256(raw).hexdigest()
