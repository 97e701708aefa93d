#!/usr/bin/env python3
"""Sends replies in every combination of a way to quote, stray spaces and a format. Each has to give
a card for every word of the family's, and none for the learner's."""
import html
import itertools

from helpers import check_answers, in_html, message, word

# The family wrote {first} and {last}, and the learner wrote {attempt}.
REPLIES = [
    "{first}\n> {attempt}\n{last}",
    "> {attempt}\n\n{first}\n{last}",
    "{first}\n\nSam wrote:\n>> {attempt}\n\n{last}",
    "On Monday, Sam wrote:\n\n> {attempt}\n\n{first}\n{last}",
    "{first}\nOn Mon, 2 Mar 2026 at 10:00, Sám Adébayò <sam@example.org>\nwrote:\n\n> {attempt}\n{last}",
    "{first}\n{last}\nOn Monday, Sam wrote:\n{attempt}",
    "{first}\n{last}\nOn Mon, 2 Mar 2026 at 10:00, Sam\nSmith wrote:\n\n{attempt}",
    "{first}\n{last}\n--- On Mon, 3/2/26, Sam <sam@example.org> wrote:\n\n{attempt}",
    "{first}\n{last}\nOn Mon, 2 Mar 2026 at 10:00, Sam<sam@example.org> wrote:   Hello.\n{attempt}",
    "{first}\n{last}\n-----Original Message-----\nFrom: Sam\nSent: Monday\n\n{attempt}",
    "{first}\n{last}\n---------- Forwarded message ---------\n{attempt}",
    "{first}\n{last}\nBegin forwarded message:\n\n{attempt}",
    "{first}\n{last}\n________________\nFrom: Sam\nSent: Monday\n\n{attempt}",
    "{first}\n{last}\n*From:* Sam\n*Sent:* Monday\n\n{attempt}",
    "{first}\n{last}\nFrom: family@example.org On\nBehalf Of Sam\nSent: Monday\n\n{attempt}",
    "{first}\n{last}\nFrom: Sam\nReply-To: Sam\nDate: Monday\n\n{attempt}",
]

# What comes before and after each line.
PADDINGS = [("", ""), ("", " "), ("  ", "  "), ("\u00a0", "\u00a0"), ("\u200e", "\ufeff")]


def formats(text):
    yield message(text)
    yield message(text.replace("\n", "\r\n"))
    yield message(text, "text/plain; charset=utf-8; format=flowed")
    for opening, line_break, closing in [
        ("<p>", "<br>\n", "</p>"),
        ("<div>", "</div><div>", "</div>"),
        ("<pre>", "\n", "</pre>"),
        ('<div style="white-space: pre-wrap"><div></div>', "\n", "</div>"),
    ]:
        yield in_html(opening + html.escape(text).replace("\n", line_break) + closing)


cases = []
for reply, (before, after) in itertools.product(REPLIES, PADDINGS):
    padded = "\n".join(before + line + after for line in reply.split("\n"))
    for template in formats(padded):
        words = {name: word(len(cases) * 3 + at) for at, name in enumerate(["first", "last", "attempt"])}
        raw = template.decode().format(**{name: f"Mo {each}." for name, each in words.items()})
        cases.append((raw.encode(), {words["first"], words["last"]}))

# The family may also correct the attempt where it stands.
STRIKES = [
    "<s>{}</s>",
    "<STRIKE><b>{}</b></STRIKE>",
    "<del><s>x</s><del>x</del> {}</del>",
    '<span style="color: red; text-decoration: line-through"><span>x</span> {}</span>',
]
for strike, space in itertools.product(STRIKES, ["", " "]):
    attempt, correction = word(len(cases) * 3), word(len(cases) * 3 + 1)
    cases.append((in_html(f"<p>Mo {strike.format(attempt)}{space}{correction}."), {correction}))

check_answers(cases)
