#!/usr/bin/env python3
"""Counts a large town's poll with the built program, $PROGRAM, and again here, plainly.

This is what tries the real vector instructions, on all forty projects. It runs in an empty folder.
"""
import operator
import os
import random
import subprocess

PROJECTS = range(40)
BALLOTS = 50_000
UNRANKED = 99
rng = random.Random(2027)


def random_ballot():
    """Returns each project's rank, and the ballot as it's typed."""
    chosen = rng.sample(PROJECTS, rng.choice([0, 3, 10, 25, 40, 40]))
    ranks, typed, rank = [UNRANKED] * len(PROJECTS), "", 0
    for project in chosen:
        if typed and rng.random() < 0.1:
            typed += f"={project + 1}"
        else:
            typed += f" {project + 1}"
            rank += 1
        ranks[project] = rank
    return ranks, typed or " blank"


def write_entry(folder, name, lines):
    gap, end = rng.choice([(" ", "\n")] * 3 + [(" \t ", " \n"), (" ", "\r\n"), (" ", " # 1: 2\n")])
    with open(f"poll/{folder}/{name}.txt", "w", newline="") as file:
        file.write(f"batch {name}{end}")
        file.writelines(f"{at + 1}:{line.replace(' ', gap)}{end}" for at, line in enumerate(lines))


def write_poll():
    """Disputes every tenth batch, and returns the ballots of the others, and every batch's size."""
    os.makedirs("poll/first")
    os.makedirs("poll/second")
    with open("poll/projects.txt", "w") as file:
        file.writelines(f"{project + 1} Project\n" for project in PROJECTS)

    counted, sizes, name = [], {}, 0
    while len(counted) < BALLOTS:
        name += 1
        batch = [random_ballot() for _ in range(rng.choice([1, 50, 50, 255, 256, 700]))]
        sizes[name] = len(batch)
        lines = [typed for _, typed in batch]
        write_entry("first", name, lines)
        if name % 10 == 0:
            lines[-1] = " 1" if lines[-1] != " 1" else " 2"
        else:
            counted += [ranks for ranks, _ in batch]
        write_entry("second", name, lines)
    return counted, sizes


def run(*arguments):
    """Returns the words of each line that the program prints."""
    done = subprocess.run([os.environ["PROGRAM"], *arguments], capture_output=True, text=True)
    assert (done.returncode, done.stderr) == (1, ""), done
    return [line.split() for line in done.stdout.splitlines()]


def printed_totals():
    totals = [[] for _ in PROJECTS]
    for words in run("totals", "poll"):
        if words and words[0].isdigit():
            totals[int(words[0]) - 1] += [0 if word == "-" else int(word) for word in words[1:]]
    return totals


def strongest_chains(win):
    strength = [[win(a, b) for b in PROJECTS] for a in PROJECTS]
    for stop in PROJECTS:
        for a in PROJECTS:
            for b in PROJECTS:
                strength[a][b] = max(strength[a][b], min(strength[a][stop], strength[stop][b]))
    return strength


def plain_places(totals):
    strength = strongest_chains(lambda a, b: totals[a][b] * (totals[a][b] > totals[b][a]))
    places = {}
    while left := [project for project in PROJECTS if project not in places]:
        best = [b for b in left if all(strength[a][b] <= strength[b][a] for a in left)]
        places.update(dict.fromkeys(best, len(places) + 1))
    return places


def plain_ranges(totals, k):
    sure = strongest_chains(lambda a, b: totals[a][b] * (totals[a][b] - totals[b][a] > k))
    possible = strongest_chains(lambda a, b: (totals[a][b] + k) * (totals[a][b] + k > totals[b][a]))
    above = [[sure[a][b] > possible[b][a] for b in PROJECTS] for a in PROJECTS]
    return {a: (1 + sum(row[a] for row in above), len(PROJECTS) - sum(above[a])) for a in PROJECTS}


def write_list(sizes):
    with open("poll/batches.txt", "w") as file:
        file.writelines(f"batch {name}: {size}\n" for name, size in sizes.items())


counted, sizes = write_poll()
columns = list(zip(*counted))
totals = [[sum(map(operator.lt, a, b)) for b in columns] for a in columns]
assert printed_totals() == totals

standings = [words for words in run("count", "poll") if words[2:] == ["Project"]][1:]
assert {int(number) - 1: int(place.rstrip("=")) for place, number, _ in standings} == plain_places(totals)

full = run("count", "poll")
leaders = [words for words in standings if int(words[0].rstrip("=")) <= 5]
start = full.index(standings[0])
note = f"Not shown: {40 - len(leaders)} projects.".split()
assert run("count", "poll", "--top", "5") == full[:start] + leaders + [note] + full[start + 40:]

assert run("check", "poll")[0] == "Batch 10 is held out:".split()

expected = [totals[39][0], totals[0][39], len(counted) - totals[39][0] - totals[0][39]]
assert ["Total", *map(str, expected)] in run("pair", "poll", "40", "1")

sheet_rows = [words for words in run("sheets", "poll", "40", "1") if words[-1:] == ["_______"]]
assert [sum(int(words[-2]) for words in sheet_rows[pile::4]) for pile in range(3)] == expected

# With the disputed batches gone and few ballots to come, some of these close places are sure.
for name in [name for name in sizes if name % 10 == 0]:
    del sizes[name]
    for folder in "first", "second":
        os.remove(f"poll/{folder}/{name}.txt")
write_list({**sizes, "late": 40})
outlook = run("outlook", "poll")
assert outlook[1] == f"Outstanding: 40 of {len(counted) + 40:,} listed.".split()
ranges = {int(words[2]) - 1: (int(words[0]), int(words[1])) for words in outlook[-40:]}
assert ranges == plain_ranges(totals, 40) and len(set(ranges.values())) > 1

# Many batches of the largest size are outstanding, and each has its note in order.
late = {f"box {number}": 1_000_000 for number in range(50_000, 0, -1)}
write_list({**late, **sizes})
outlook = run("outlook", "poll")
assert outlook[1][1] == "50,000,000,000"
assert all(words[:2] == ["1", "40"] for words in outlook[-40:])
notes = [words[2] for words in run("sheets", "poll", "40", "1") if words[:2] == ["Batch", "box"]]
assert notes == [str(number) for number in range(1, 50_001)]
