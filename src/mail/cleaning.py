"""Takes out of decoded text what a reader doesn't see: direction marks, and spare white space."""
import re

# These come unseen with pasted text. They're dropped as soon as it's decoded, since they would hide
# the spaces and line ends beside them. readings.stet drops the same ones from a phrase.
DIRECTION_MARKS = "\u061c\u200e\u200f\u202a\u202b\u202c\u202d\u202e\u2066\u2067\u2068\u2069"
ANY_DIRECTION_MARK = re.compile(f"[{DIRECTION_MARKS}]")

# A garbled "à" is "Ã" and a no-break space. That space isn't spare, since without it garbling.stet
# would take "wÃ" for a word.
END_OF_GARBLED_A_GRAVE = r"(?<=Ã)\xa0"
SPARE_SPACES = re.compile(rf"(?!{END_OF_GARBLED_A_GRAVE})\s+")


def without_direction_marks(text):
    return ANY_DIRECTION_MARK.sub("", text)


def with_single_spaces(text):
    return SPARE_SPACES.sub(" ", text)


def without_final_spaces(text):
    """A plain rstrip would also take the second half of a garbled "à" that ends the text."""
    spaces = SPARE_SPACES.search(text, len(text.rstrip()))
    return text[: spaces.start()] if spaces else text
