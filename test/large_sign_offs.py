#!/usr/bin/env python3
"""Runs $PROGRAM --sign-offs on a large made-up consultation, with and without --questions.

Apart from its signed rows, the table has to be that of the same mail with no sign-offs.
An argument sets the number of senders.
"""
import random

from consultation import SENDERS, expect_rows, table_for

VOCABULARY = [f"word{n}" for n in range(5000)]
CLOSINGS = ["Yours sincerely,", "YOURS FAITHFULLY", "Kind regards,", "best wishes", "Regards,"]

rng = random.Random(1)


def sentence():
    return " ".join(rng.choices(VOCABULARY, k=rng.randint(20, 50)))


def answers():
    return [f"Q{number}. {sentence()}" for number in (1, 2, 3)]


def rows_of(mailbox, options):
    """A sign-off moves the lines below it, so the sources are left out."""
    return [row | {"source": ""} for row in table_for(mailbox, *options)]


letters = [answers() for _ in range(20)]
offices = [sentence().title() for _ in range(20)]
expected = {}
with open("signed.mbox", "w") as signed, open("unsigned.mbox", "w") as unsigned:
    for person in range(SENDERS):
        sender = f"person{person}@example.org"
        body = rng.choice(letters) if person % 4 else answers()
        below = rng.choice([[], [sentence()], [f"P.S. {sentence()}"], ["> Tell us what you think."]])
        lines = [rng.choice(CLOSINGS), f"Person {person}"] + rng.sample(offices, rng.randint(0, 1))
        expected[sender] = " ".join(lines)
        sign_off = [rng.choice(["\n", "\n\n"]).join(lines)]
        header = [f"From {sender} Mon Jan  4 10:00:00 2027\nFrom: {sender}"]
        signed.write("\n\n".join(header + body + sign_off + below) + "\n\n")
        unsigned.write("\n\n".join(header + body + below) + "\n\n")

with open("questions.txt", "w") as file:
    file.write("Is the route right?\n\nIs the survey good enough?\n\nWhat else should we consider?")

for options in [[], ["--questions", "questions.txt"]]:
    rows = rows_of("signed.mbox", options + ["--sign-offs"])
    shown = [(row["from"], row["text"]) for row in rows if row["kind"] == "signed"]
    expect_rows(shown, expected.items())
    assert [row for row in rows if row["kind"] != "signed"] == rows_of("unsigned.mbox", options)
