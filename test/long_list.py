#!/usr/bin/env python3
"""Searches 5,000 comments in the built program, times its keys, and mends a guess."""
import csv
import json
import os
import random
import statistics
import time

from driver import Program

DOWN, PAGE_DOWN = "\x1b[B", "\x1b[6~"
TOPICS = [f"topic{number}" for number in range(32)]
rng = random.Random(1)
vocabulary = ["".join(rng.choices("abcdefgh", k=rng.randint(2, 8))) for _ in range(3000)]
comments = [
    " ".join([f"ticket{number:04}"] + rng.choices(vocabulary, k=rng.randint(5, 70)))
    for number in range(5000)
]
with open("comments.txt", "w") as file:
    file.write("\n".join(comments))

# This is how the program saved its work before it had a list.
os.mkdir("work")
with open("work/labels.json", "w") as file:
    answers = [{"comment": text, "topic": rng.choice(TOPICS)} for text in comments[:300]]
    json.dump({"topics": TOPICS, "min_confidence": 0, "answers": answers}, file)

program = Program("comments.txt", "work")
program.press("", "Question 301:")
times = {"typing": [], "moving": []}


def timed(kind, key, expected):
    start = time.monotonic()
    program.press(key, expected)
    times[kind].append(time.monotonic() - start)


def matches(text, search):
    return all(any(word.startswith(start) for word in text.split()) for start in search.split())


def export():
    program.press("e", "Exported")
    with open("work/export.csv", encoding="utf-8-sig", newline="") as file:
        return list(csv.DictReader(file))


search = "abc de ticket1"
program.press("/", "List: 5,000 comments")
for end, key in enumerate(search, 1):
    timed("typing", key, f"Search: {search[:end]}")
    program.press("", f"List: {sum(matches(text, search[:end]) for text in comments):,} comment")

program.press("\r/\r", "List: 5,000 comments")
for line in range(1, 30):
    timed("moving", DOWN, f"ticket{line:04}")
del times["moving"][:15]  # Those lines were on the screen already.

# The limit leaves room for a slow machine.
for kind, taken in times.items():
    print(f"{statistics.median(taken) * 1000:.1f} ms for {kind}")
    assert statistics.median(taken) < 0.1

# The last of the guesses is the surest. Mending it adds that label and no other.
before = export()
program.press("\t\t\t" + PAGE_DOWN * 400 + "\r", "Picked")
program.press("1", "Saved topic0: ticket")
[(was, now)] = [pair for pair in zip(before, export()) if pair[0]["source"] != pair[1]["source"]]
assert (now["topic"], now["source"]) == ("topic0", "human"), now
assert was["source"] == "guess" and was["confidence"] == "99%", was
program.press("\x1b", "Question 301:")
program.quit()
