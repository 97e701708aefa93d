"""Turns HTML into the text that a reader sees."""
import re
from html.parser import HTMLParser

from .cleaning import with_single_spaces, without_direction_marks
from .errors import Unreadable


def html_text(text):
    parser = HtmlText()
    # close() would turn an unfinished tag into text, in quadratic time. A line end flushes the rest.
    parser.feed(text + "\n")
    if parser.rawdata and not parser.hidden:
        raise Unreadable("it's cut short")
    return "".join(parser.pieces)


class HtmlText(HTMLParser):
    """Turns HTML into plain text, in which a blockquote's lines begin with ">"."""

    # What's struck out can be seen, but the writer has taken it back.
    HIDDEN = {"script", "style", "title", "s", "strike", "del"}
    # A block that's missing here would join the words on either side into one that nobody wrote.
    BLOCKS = set(
        "address article aside blockquote caption center dd details div dl dt fieldset figcaption figure "
        "footer form h1 h2 h3 h4 h5 h6 header hr legend li main nav ol p pre section summary table td th "
        "tr ul".split()
    )

    def __init__(self):
        super().__init__()
        self.pieces = []
        self.hidden, self.quoted, self.preformatted = Element(), Element(), Element()

    def handle_starttag(self, tag, attrs):
        self.hidden.start(tag, tag in self.HIDDEN or has_style(tag, attrs, "line-through"))
        self.quoted.start(tag, tag == "blockquote")
        self.preformatted.start(tag, tag == "pre" or has_style(tag, attrs, r"white-space\s*:\s*pre"))
        if tag == "br":
            self.pieces.append("\n")
        elif tag == "img":
            self.pieces.append(" ")
        elif tag in self.BLOCKS:
            self.pieces.append("\n\n")

    def handle_endtag(self, tag):
        for element in (self.hidden, self.quoted, self.preformatted):
            element.end(tag)
        if tag in self.BLOCKS:
            self.pieces.append("\n\n")

    def handle_data(self, data):
        data = without_direction_marks(data)  # An entity such as &lrm; has only now been decoded.
        if self.hidden or not data:
            return
        text = with_single_spaces(data)
        if self.quoted:
            self.pieces.append(f"> {text}\n")
        else:
            self.pieces.append(data if self.preformatted else text)


class Element:
    """Says whether the parser is inside some kind of element, by following it to its own end tag."""

    def __init__(self):
        self.tag, self.depth = None, 0

    def start(self, tag, is_of_kind):
        if not self.depth and is_of_kind:
            self.tag, self.depth = tag, 1
        elif self.depth and tag == self.tag:
            self.depth += 1

    def end(self, tag):
        if self.depth and tag == self.tag:
            self.depth -= 1

    def __bool__(self):
        return self.depth > 0


def has_style(tag, attrs, pattern):
    return tag in ("div", "span") and re.search(pattern, dict(attrs).get("style") or "", re.IGNORECASE)
