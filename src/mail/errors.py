"""What the steps of decoding raise."""


class Unreadable(Exception):
    """One message can't be decoded. The argument is the reason, in words for the user."""
