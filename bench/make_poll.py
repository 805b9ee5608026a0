#!/usr/bin/env python3
"""Writes a poll to time the program on: make_poll.py FOLDER BALLOTS

It has forty projects, and batches of 50 to 200. Five million ballots take 450 MB.
"""
import os
import random
import sys

PROJECTS = range(1, 41)
rng = random.Random(2027)
appeal = {project: 0.3 + rng.random() for project in PROJECTS}


def random_ranking():
    """A fifth of the voters rank everything, and a few give equal ranks or no ranks."""
    kind = rng.random()
    if kind < 0.02:
        return "blank"
    best_first = sorted(PROJECTS, key=lambda project: rng.random() / appeal[project])
    first, *rest = best_first[: 40 if kind < 0.22 else rng.randint(3, 15)]
    gaps = "   =" if rng.random() < 0.04 else " "
    return str(first) + "".join(f"{rng.choice(gaps)}{project}" for project in rest)


def with_slip(ranking):
    words = ranking.split()
    swapped, misread = words[1::-1] + words[2:], words[:-1] + ["41"]
    return " ".join(rng.choice([swapped, misread, words + words[:1], words[:-1]]))


def entry(name, rankings, habit):
    lines = [f"{at + 1}: {ranking}" for at, ranking in enumerate(rankings)]
    if habit == "spacing":
        lines = [f" {line} ".replace(" ", "  ") if rng.random() < 0.3 else line for line in lines]
    if habit == "comments":
        lines = [f"{line}   # smudged" if rng.random() < 0.1 else line for line in lines]
    line_end = "\r\n" if habit == "windows" else "\n"
    return line_end.join([f"batch {name}", *lines, ""])


def write(path, text):
    os.makedirs(os.path.dirname(path), exist_ok=True)
    with open(path, "w", newline="") as file:
        file.write(text)


def write_poll(folder, ballot_count):
    write(f"{folder}/projects.txt", "".join(f"{project} Project {project}\n" for project in PROJECTS))

    # Drawing from a large pool is much quicker than making each ballot.
    pool = [random_ranking() for _ in range(min(ballot_count, 400_000))]
    name = 0
    while ballot_count > 0:
        name += 1
        first = rng.choices(pool, k=rng.randint(50, 200))
        ballot_count -= len(first)

        second = list(first)
        if rng.random() < 0.1:
            for at in rng.sample(range(len(second)), rng.randint(1, 2)):
                second[at] = with_slip(second[at])

        for side, rankings in ("first", first), ("second", second):
            habit = rng.choice(["spacing", "comments", "windows"]) if rng.random() < 0.15 else None
            write(f"{folder}/{side}/{name}.txt", entry(name, rankings, habit))


write_poll(sys.argv[1], int(sys.argv[2]))
