#!/usr/bin/env python3
"""Runs $PROGRAM on a large made-up consultation, and checks each row against who wrote what.

An argument sets the number of senders.
"""
import base64
import collections
import email.utils
import itertools
import quopri
import random
import textwrap

from consultation import SENDERS, expect_rows, table_for

CAMPAIGNS = 40
NAMED_LIST = "list@ministry.example"

# A few words are far commoner than the rest, so strangers share some phrases by chance.
VOCABULARY = ["the", "of", "From", "café"] + [f"word{n}" for n in range(5000)]
WEIGHTS = list(itertools.accumulate(1 / (rank + 1) for rank in range(len(VOCABULARY))))

rng = random.Random(1)


def paragraph():
    return " ".join(rng.choices(VOCABULARY, cum_weights=WEIGHTS, k=rng.randint(30, 80)))


def personalize(letter, sender):
    paragraphs = list(letter)
    at = rng.randrange(1, len(paragraphs))
    habit = rng.random()
    if habit < 0.3:
        paragraphs.insert(at, paragraph())
    elif habit < 0.5:
        words = paragraphs[at].split()
        words[rng.randrange(len(words))] = sender
        paragraphs[at] = " ".join(words)
    return paragraphs


def message(sender, author, paragraphs):
    width = rng.randint(50, 90)
    body = "\n\n".join(textwrap.fill(text, width) for text in paragraphs).encode()
    encoding, encode = rng.choice(
        [("8bit", bytes), ("base64", base64.encodebytes), ("quoted-printable", quopri.encodestring)]
    )
    header = (
        f"From {sender} Mon Jan  4 10:00:00 2027\nFrom: {author}\nMessage-ID:\n <{sender}>\n"
        f"Content-Type: text/plain;\n\tcharset=utf-8\nContent-Transfer-Encoding: {encoding}\n\n"
    )
    return header.encode() + encode(body) + b"\n\n"


opening = ["Dear Minister,", paragraph()]
letters = [opening + [paragraph() for _ in range(4)] for _ in range(CAMPAIGNS)]
expected_rows, expected_counts = [], collections.Counter()
with open("first.mbox", "wb") as first, open("second.mbox", "wb") as second:
    for number in range(SENDERS):
        sender = f"person{number}@example.org"
        author = f"Person {number} <action@campaign.example>" if number % 2 else sender
        if rng.random() < 0.25:
            letter, paragraphs = [], ["Dear Minister,"] + [paragraph() for _ in range(4)]
        else:
            letter = letters[int(CAMPAIGNS * rng.random() ** 3)]
            paragraphs = personalize(letter, sender)
            expected_counts["\n\n".join(letter)] += 1
        own = [text for text in paragraphs if text not in letter]
        expected_rows += [(author, "\n\n".join(letter), text) for text in own or [""]]
        if not own and number % 5 == 0:
            paragraphs = textwrap.wrap(" ".join(paragraphs), rng.randint(50, 500))
        mail = message(sender, author, paragraphs)
        if rng.random() < 0.2:
            second.write(mail.replace(b"\n", b"\r\n"))
            if number % 3:
                mail = mail.replace(b"\n", b"\nReply-To: consult@ministry.example\n", 1)
        elif number % 7 == 0:
            name, address = email.utils.parseaddr(author)
            via = f"{name} via Consult" if name else ""
            rewritten = f"From: {via} <{NAMED_LIST}>\nReply-To: {address}"
            mail = mail.replace(f"From: {author}".encode(), rewritten.encode(), 1)
        first.write(mail)

rows, counts, letter_of = [], {}, {"individual": ""}
for row in table_for("--list-address", NAMED_LIST, "first.mbox", "second.mbox"):
    if row["kind"] == "letter":
        letter_of[row["campaign"]] = row["text"]
        counts[row["text"]] = int(row["senders"])
    else:
        rows.append((row["from"], letter_of[row["campaign"]], row["text"]))

assert counts == expected_counts, (sorted(counts.values()), sorted(expected_counts.values()))
expect_rows(rows, expected_rows)
