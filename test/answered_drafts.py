#!/usr/bin/env python3
"""Has the built program, $PROGRAM, draft letters to a large family, answers them as a mailer would,
and checks that the answers settle every word. Everyone begins with the same greeting, which gives
that one sentence many answers. An argument sets the number of writers."""
import mailbox
import re
import sys
from email.message import EmailMessage

from helpers import bare, output_of, word

MAIL = "family.mbox"
WRITERS = int(sys.argv[1]) if len(sys.argv) > 1 else 200
GREETING = "Ẹ kú àárọ̀."


def send(sender, subject, body):
    message = EmailMessage()
    message["From"], message["Subject"] = sender, subject
    message.set_content(body)
    box.add(message)


def answer(address, draft):
    """Quotes the draft, and types each sentence under its quote."""
    lines = ["On Monday, Sam wrote:"]
    for line in draft.splitlines():
        lines.append(f"> {line}")
        if line.startswith("> "):
            lines.append(with_marks[line[2:]])
    send(address.upper(), "Re: Tone marks", "\n".join(lines))


def answer_drafts(sentence_count):
    """The learner's own copy of each draft is kept in the mailbox too."""
    letters = output_of("letters", MAIL)
    drafts = re.findall(r"^To: (.*)\nSubject: Tone marks\n\n(.*\n\n(?:> .*\n)+)", letters, re.MULTILINE)
    assert [address for address, _ in drafts] == senders
    for address, draft in drafts:
        assert draft.count("\n> ") == sentence_count, draft
        send("sam@example.org", "Tone marks", draft)
        answer(address, draft)
    box.flush()


box, with_marks = mailbox.mbox("family.mbox"), {}
senders = [f"Relative <r{number}@example.org>" for number in range(WRITERS)]
for number, sender in enumerate(senders):
    sentences = [GREETING] + [f"Mo {word(number * 11 + at)}." for at in range(11)]
    with_marks |= {bare(sentence): sentence for sentence in sentences}
    send(sender, "News", " ".join(map(bare, sentences)))
box.flush()

answer_drafts(10)
answer_drafts(2)
assert output_of("letters", MAIL) == output_of("questions", MAIL) == "There's nothing to ask.\n"

entries = output_of("read", MAIL).rstrip("\n").split("\n\n")
assert len(entries) == WRITERS * 12
for at, entry in enumerate(entries):
    asked, credit, quotation = entry.split("\n")
    sentence = with_marks[asked.partition(" [")[0]]
    assert credit == f"  Settled by {senders[at // 12].upper()}: {', '.join(sentence[:-1].split())}", entry
    assert quotation.startswith(f"    {sentence} [message "), entry
