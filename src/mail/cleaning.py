"""Takes out of decoded text what a reader doesn't see."""
import re

# These come unseen with pasted text. They're dropped as soon as it's decoded, since they would hide
# the spaces and line ends beside them. readings.stet drops the same ones from a phrase.
DIRECTION_MARKS = re.compile("[\u061c\u200e\u200f\u202a-\u202e\u2066-\u2069]")
# A no-break space after "Ã" is the second half of a garbled "à", which garbling.stet has to see.
SPACES = re.compile(r"(?!(?<=Ã)\xa0)\s+")


def without_final_spaces(text):
    spaces = SPACES.search(text, len(text.rstrip()))
    return text[: spaces.start()] if spaces else text
