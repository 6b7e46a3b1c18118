#!/usr/bin/env python3
"""Labels 300 of 5,000 comments in the built program, as the spec's support team would.

A naive Bayes of this script's own, in exact fractions, checks the questions and the export. It
trains only on the comments that the screen didn't call reserved.
"""
import csv
import hashlib
import random
import re
import time
from collections import Counter
from fractions import Fraction

from driver import Program
from vocabulary import FILLER, TOPICS

COMMENTS, LABELS, CONFIDENCE = 5000, 300, 90
NAMES = list(TOPICS)
rng = random.Random(1)


def make_comment(number):
    topic = rng.choice(NAMES)
    words = rng.choices(TOPICS[topic], k=rng.randint(1, 4))
    words += rng.choices(TOPICS[rng.choice(NAMES)], k=rng.randint(0, 2))
    words += rng.choices(FILLER, k=rng.randint(3, 20))
    rng.shuffle(words)
    return topic, [f"ticket{number}"] + words


truth, words_of = zip(*map(make_comment, range(COMMENTS)))
with open("comments.csv", "w", newline="") as file:
    rows = [(number, " ".join(words)) for number, words in enumerate(words_of)]
    csv.writer(file).writerows([("id", "comment")] + rows)


def make_classifier(numbers):
    """Returns a function that gives a comment's likeliest topic and its probability."""
    examples = Counter(truth[number] for number in numbers)
    counts = {topic: Counter() for topic in NAMES}
    for number in numbers:
        counts[truth[number]].update(words_of[number])
    known = set().union(*counts.values())
    totals = {topic: sum(counts[topic].values()) + len(known) for topic in NAMES}

    def classify(number):
        words = [word for word in words_of[number] if word in known]
        joint = {}
        for topic in NAMES:
            product = examples[topic] + 1
            for word in words:
                product *= counts[topic][word] + 1
            joint[topic] = Fraction(product, totals[topic] ** len(words))
        best = max(joint, key=joint.get)
        return best, joint[best] / sum(joint.values())

    return classify


def is_drawn(number):
    """Saved work relies on this draw never changing, so it's spelled out here."""
    digest = hashlib.sha256(("reserve:" + " ".join(sorted(words_of[number]))).encode()).digest()
    return int.from_bytes(digest[:4], "big") % 5 == 0


def question(screen):
    return int(re.search(r"ticket(\d+)", screen)[1]), "reserved for testing" in screen


def export(program):
    program.press("e", "Exported")
    with open("work/export.csv", encoding="utf-8-sig", newline="") as file:
        return list(csv.DictReader(file))


program = Program("comments.csv", "work", "--topics", ",".join(NAMES))
screen = program.settle("", "Question 1:")
trained, tested = [], []
start = time.monotonic()
for turn in range(1, LABELS + 1):
    number, is_reserved = question(screen)
    assert is_reserved == is_drawn(number) == (turn % 5 == 0)
    (tested if is_reserved else trained).append(number)
    screen = program.settle(str(NAMES.index(truth[number]) + 1), f"Question {turn + 1}:")
print(f"{(time.monotonic() - start) / LABELS * 1000:.0f} ms for each label")
assert len(set(trained + tested)) == LABELS

classify = make_classifier(trained)
exported = export(program)
assert [(int(row["id"]), row["comment"]) for row in exported] == rows
doubts = {}
for number, row in enumerate(exported):
    topic, probability = classify(number)
    if number in trained or number in tested:
        expected = (truth[number], "human", "")
    else:
        if not is_drawn(number):
            doubts[number] = 1 - probability
        percent = int(probability * 100)
        expected = (topic, "guess", f"{percent}%") if percent >= CONFIDENCE else ("", "", "")
    assert (row["topic"], row["source"], row["confidence"]) == expected, (row, expected)

# Of those that could train, the next question has the greatest doubt times useful words.
holders = Counter(word for at in range(COMMENTS) if not is_drawn(at) for word in set(words_of[at]))
worths = {
    number: doubt * min(sum(holders[word] > 1 for word in set(words_of[number])), 20)
    for number, doubt in doubts.items()
}
assert worths[question(screen)[0]] == max(worths.values())

guessed = [number for number in tested if classify(number)[1] * 100 >= CONFIDENCE]
right = sum(classify(number)[0] == truth[number] for number in guessed)
assert f"{right} of {len(guessed)} right" in screen, screen
assert f"{len(tested) - len(guessed)} withheld" in screen, screen

# A few hundred labels are worth the trouble: each buys several guesses, and few of those are wrong.
guesses = [row["topic"] == truth[int(row["id"])] for row in exported if row["source"] == "guess"]
print(f"{sum(guesses)} of {len(guesses)} guesses are right")
assert len(guesses) > 5 * LABELS and sum(guesses) > 0.9 * len(guesses)

# The totals are what a spreadsheet would count in that export.
totals = Counter(row["topic"] for row in exported)
guess_totals = Counter(row["topic"] for row in exported if row["source"] == "guess")
shown = program.press("t\t", "tab confusions").splitlines()[1:]
for name, line in zip(sorted(NAMES, key=lambda name: -totals[name]) + [""], shown):
    due = f"{name or 'blank'} {totals[name]:,} ({totals[name] * 100 // COMMENTS}%)"
    if name:
        due += f" {guess_totals[name]:,} of them guessed"
    assert line.strip("│").split() == due.split(), (line, due)
program.press("t", "space skip")

# Twenty wrong labels, a restart and twenty undos leave the same question and the same export.
program.press("1" * 20, f"Question {LABELS + 21}:")
assert export(program) != exported
program.quit()
program = Program("comments.csv", "work")
program.press("", f"Question {LABELS + 21}:")
assert question(program.settle("u" * 20, f"Question {LABELS + 1}:")) == question(screen)
assert export(program) == exported
program.quit()
