#!/usr/bin/env python3
"""Runs $PROGRAM --questions on a large made-up consultation, and checks each row and count.

An argument sets the number of senders.
"""
import collections
import random
import textwrap

from consultation import SENDERS, expect_rows, table_for

CAMPAIGNS = 20
VOCABULARY = [f"word{n}" for n in range(5000)]

rng = random.Random(1)


def sentence():
    return " ".join(rng.choices(VOCABULARY, k=rng.randint(20, 50)))


# They all begin alike, so each is tried wherever any of them may start.
QUESTIONS = {number: f"Do you agree with {sentence()}?" for number in range(1, 31)}


def answers_to(count):
    """Returns some questions' numbers, each with its paragraphs."""
    return {
        number: rng.choice([[], ["No."]]) + [sentence()]
        for number in sorted(rng.sample(list(QUESTIONS), count))
    }


def heading(number):
    question = textwrap.fill(QUESTIONS[number], rng.randint(50, 90))
    quoted = textwrap.indent(question, rng.choice([">", "> ", ">> "]))
    ways = [question, f"Question {number}: {question}", quoted + "\n", f"Q{number})"]
    ways.append(f"{number}. {question}")
    return rng.choice(ways) + rng.choice([" ", "\n", "\n\n"])


letters = [answers_to(5) for _ in range(CAMPAIGNS)]
expected_rows, expected_senders, turnouts = [], collections.Counter(), collections.Counter()
with open("answers.mbox", "w") as mailbox:
    for person in range(SENDERS):
        sender = f"person{person}@example.org"
        letter = rng.choice(letters) if person % 4 else {}
        own = answers_to(rng.randint(0, 1) if letter else 5)
        own = {number: [texts[-1]] for number, texts in own.items()} if letter else own
        numbers = sorted(letter.keys() | own.keys())
        if rng.random() < 0.3:
            rng.shuffle(numbers)
        mailbox.write(f"From {sender} Mon Jan  4 10:00:00 2027\nFrom: {sender}\n\n")
        for number in numbers:
            texts = letter.get(number, []) + own.get(number, [])
            mailbox.write(heading(number) + "\n\n".join(texts) + "\n\n")

        key = tuple((number, "\n\n".join(texts)) for number, texts in letter.items())
        rows = [("added", str(number), text) for number, texts in own.items() for text in texts]
        expected_rows += [(sender, key) + row for row in rows or [("unchanged", "", "")]]
        expected_senders[key] += 1
        turnouts.update(numbers)

with open("questions.txt", "w") as file:
    file.write("\n\n".join(QUESTIONS.values()))

rows, senders, counts, letter_of = [], {}, {}, collections.defaultdict(list)
for row in table_for("--questions", "questions.txt", "answers.mbox"):
    if row["kind"] == "question":
        assert row["senders"] == row["responses"], row
        counts[int(row["question"])] = int(row["senders"])
    elif row["kind"] == "letter":
        letter_of[row["campaign"]].append((int(row["question"]), row["text"]))
        if row["senders"]:
            senders[row["campaign"]] = int(row["senders"])
    else:
        key = tuple(letter_of[row["campaign"]])
        rows.append((row["from"], key, row["kind"], row["question"], row["text"]))

del expected_senders[()]
assert counts == {number: turnouts[number] for number in QUESTIONS}, counts
assert {tuple(letter_of[name]): count for name, count in senders.items()} == expected_senders
expect_rows(rows, expected_rows)
