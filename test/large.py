#!/usr/bin/env python3
"""Runs each command of the built program, $PROGRAM, on years of made-up mail in mixed encodings,
and checks what it prints against what was sent. An argument sets the number of messages."""
import csv
import io
import mailbox
import random
import re
import sys
import unicodedata
from email.message import EmailMessage

from helpers import bare, output_of

MAIL = "large.mbox"
MESSAGES = int(sys.argv[1]) if len(sys.argv) > 1 else 2000
rng = random.Random(1)


def made_up_word():
    return "".join(
        rng.choice(["b", "d", "gb", "k", "l", "r", "s\u0323", "w"])
        + rng.choice(["a", "e", "e\u0323", "i", "o", "o\u0323", "u"])
        + rng.choice(["", "\u0300", "\u0301"])
        for _ in range(rng.randint(1, 3))
    )


def has_tone(text):
    return re.search("[\u0300\u0301]", unicodedata.normalize("NFD", text))


def write_mail(path):
    """Returns the sentences in each message."""
    vocabulary = [made_up_word() for _ in range(5000)]
    box, sent = mailbox.mbox(path), {}
    for number in range(1, MESSAGES + 1):
        sentences = []
        for _ in range(10):
            words = [vocabulary[int(5000 ** rng.random()) - 1] for _ in range(rng.randint(3, 12))]
            sentence = " ".join(words).capitalize() + "."
            sentence = unicodedata.normalize(rng.choice(["NFC", "NFD"]), sentence)
            sentences.append(sentence if number % 3 else bare(sentence))

        message = EmailMessage()
        message["From"], message["Subject"] = "mama@example.org", f"Letter {number}"
        message.set_content(
            " ".join(sentences),
            subtype=rng.choice(["plain", "html"]),
            cte=rng.choice(["8bit", "base64", "quoted-printable"]),
        )
        box.add(message)
        sent[number] = sentences
    box.close()
    return sent


def check_suggestions(output, sent):
    found = re.findall(r"^    (\d+)\. (\S+)  \(.*\n       (.*) \[message (\d+)\]$", output, re.MULTILINE)
    assert found and len(found) == output.count("  (seen ")
    for rank, spelling, sentence, number in found:
        assert sentence in sent[int(number)] and spelling in sentence[:-1].split(), (spelling, sentence)
        assert int(number) % 3, f"{spelling} came from unmarked mail"
        if rank == "1":
            listed = set()
        key = unicodedata.normalize("NFD", spelling).lower()
        assert key not in listed, f"{spelling} is listed twice"
        listed.add(key)


def check_cards(output, sent):
    rows = list(csv.reader(io.StringIO(output)))
    assert rows
    for prompt, answer, sentence, source in rows:
        assert sentence in sent[int(re.match(r"message (\d+)", source)[1])]
        assert has_tone(sentence), f"{sentence} has no tone"
        assert re.sub(r"[][]", "", prompt) == bare(sentence)
        assert sentence[:-1].split()[prompt[: prompt.index("[")].count(" ")] == answer != bare(answer)


sent = write_mail(MAIL)
assert len(output_of("list", MAIL).splitlines()) == MESSAGES + 1
check_suggestions(output_of("lookup", "ba ko lo", MAIL), sent)
check_suggestions(output_of("read", MAIL), sent)
check_suggestions(output_of("questions", MAIL), sent)
check_cards(output_of("cards", "--csv", MAIL), sent)

# Once their writer is trusted, just the sentences with no tone are unmarked.
trust = ["--trust", "mama"]
toneless = {number: [each for each in sent[number] if not has_tone(each)] for number in sent}
counts = [row.split()[1:3] for row in output_of("list", *trust, MAIL).splitlines()[1:]]
assert counts == [[str(10 - len(each)), str(len(each))] for each in toneless.values()]
check_suggestions(output_of("lookup", "ba ko lo", *trust, MAIL), sent)
readings, questions = output_of("read", *trust, MAIL), output_of("questions", *trust, MAIL)
check_suggestions(readings, sent)
check_suggestions(questions, sent)
unmarked = {f"{each} [message {number}]" for number in sent for each in toneless[number]}
assert set(re.findall(r"^\S.*", readings, re.MULTILINE)) == unmarked
assert set(re.findall(r"^  (\S.*\])$", questions, re.MULTILINE)) <= unmarked
drafted = re.findall(r"^> (.*)", output_of("letters", *trust, MAIL), re.MULTILINE)
assert len(drafted) == 10 and not any(map(has_tone, drafted))
check_cards(output_of("cards", "--csv", *trust, MAIL), sent)
