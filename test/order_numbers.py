#!/usr/bin/env python3
"""Mixes 300 order numbers into 4,700 comments, and skips each one that comes up."""
import random
import re

from driver import Program
from vocabulary import FILLER, TOPICS

NAMES = ["billing", "shipping"]
rng = random.Random(1)


def make_comment(number):
    key = rng.randint(1, len(NAMES))
    words = rng.choices(TOPICS[NAMES[key - 1]], k=rng.randint(1, 3))
    return " ".join([f"ticket{number}key{key}"] + words + rng.choices(FILLER, k=rng.randint(2, 8)))


# Bare numbers have no useful word. The others have one, until the first of them is skipped.
for folder, prefix, allowed in [("bare", "", 0), ("worded", "Order ", 1)]:
    lines = [make_comment(number) for number in range(4700)]
    lines += [f"{prefix}{7000001 + number}" for number in range(300)]
    rng.shuffle(lines)
    with open("comments.txt", "w") as file:
        file.write("\n".join(lines))

    program = Program("comments.txt", folder, "--topics", ",".join(NAMES))
    wasted, key = 0, ""
    for turn in range(1, 301):
        title, comment = program.settle(key, f"Question {turn}:").splitlines()[:2]
        label = re.search(r"key(\d)", comment)
        key = label[1] if label else " "
        wasted += not label and "doubtful" in title
    program.quit()
    assert wasted <= allowed, f"{wasted} doubtful questions went to order numbers"
