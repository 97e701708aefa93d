"""The Python side of mail_reader.stet. The modules in mail/ do the work."""
from mail import decoding, sources, stamps
from stet import Contents


def read(source):
    found = []
    with sources.reporting_errors():
        its_stamp = stamps.read_and_stamp(source, lambda raw: found.append(decoding.parse(raw)))
    return Contents(found, its_stamp)


def stamp(source):
    with sources.reporting_errors():
        return stamps.current_stamp(source)
