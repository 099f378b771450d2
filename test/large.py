#!/usr/bin/env python3
"""Runs the built program on a large syndicate, and on a huge grid."""
import datetime
import json
import os
import random
import string
import subprocess
import time

random.seed(1)
DAYS = "monday tuesday wednesday thursday friday saturday sunday".split()
RULES = [
    {"rule": "symmetry", "any_of": ["rotational", "left_right"]},
    {"rule": "connected"},
    {"rule": "all_checked"},
    {"rule": "no_duplicates", "penalty": 0},
    {"rule": "no_obscure_crossings", "below": 30},
    {"rule": "no_giveaways", "endings": ["s", "ed"]},
    {"rule": "no_repeats", "days": 3650},
]


def write(path, lines):
    with open(path, "w") as file:
        file.write("\n".join(lines) + "\n")


def letters(count):
    return "".join(random.choices(string.ascii_uppercase, k=count))


def write_puzzle(side):
    """Writes a grid with no blocks and all of its clues, and returns its rows and its answers."""
    rows = [letters(side) for _ in range(side)]
    columns = ["".join(column) for column in zip(*rows)]
    clues = [f"A{side + row if row else 1}. Some row of it ~ {rows[row]}" for row in range(side)]
    clues += [f"D{at + 1}. Some column of it ~ {columns[at]}" for at in range(side)]
    write("puzzle", rows + [""] + clues)
    return rows, rows + columns


def judge(paper_count, past, rules=RULES, chosen=()):
    edition = {"days": DAYS, "pass_mark": 50}
    papers = [{"name": f"P{n}", "rules": rules, "editions": [edition]} for n in range(paper_count)]
    write("standards", [json.dumps({"papers": papers})])
    start = time.time()
    options = f"--standards standards --words words --past {past} --from 2027-01-11".split()
    options += [f"--paper=p{n}" for n in chosen]
    result = subprocess.run(
        [os.environ["PROGRAM"], "judge", "puzzle", *options], capture_output=True, text=True
    )
    print(f"{len(set(chosen)) or paper_count} of {paper_count} papers: {time.time() - start:.1f} s")
    assert (result.returncode, result.stderr) == (0, ""), result.stderr
    return result.stdout


# Fifty papers, a list of 500,000 words, and thirty years of daily puzzles that ran in ten papers.
rows, answers = write_puzzle(21)
write("words", [f"{letters(8)};50" for _ in range(500_000)] + [f"{word};60" for word in answers])
os.mkdir("past")
for age in range(11_000):
    day = datetime.date(2027, 1, 10) - datetime.timedelta(days=age)
    headers = [f"Published: P{n} {day}" for n in random.sample(range(50), 10)]
    write(f"past/{day}", headers + [f"{letters(4)}#{letters(5)}#{letters(4)}" for _ in range(15)])
write("past/repeat", ["Published: P7 2020-01-01", rows[0]])
report = judge(50, "past")
assert "Suits 343 of 350" in report and "Blocked for P7:" in report, report
assert f"{rows[0]} is in this paper's puzzle of 2020-01-01 [1-Across]" in report, report
assert judge(50, "past", chosen=[*reversed(range(50))] * 100) == report
assert "Suits 7 of 14" in judge(50, "past", chosen=[7, 49])

# A grid of 250,000 squares.
rows, answers = write_puzzle(500)
write("words", [f"{word};60" for word in answers])
os.mkdir("none")
assert "Suits 7 of 7" in judge(1, "none")

# The same size with 90,000 rebus squares, and 40,000 unlisted entries that are all in the theme.
cells = [
    ["#" if row % 5 == 4 or column % 5 == 4 else letters(1) for column in range(500)]
    for row in range(500)
]
labels, number = [], 0
for row, line in enumerate(cells):
    for column, cell in enumerate(line):
        if cell == "#":
            continue
        directions = "A" * (column % 5 == 0) + "D" * (row % 5 == 0)
        number += bool(directions)
        labels += [f"{direction}{number}" for direction in directions]
        if not directions:
            line[column] = f"[{letters(3)}]"
theme = [label for label in labels if label[0] == "A"]
rows = ["".join(line) for line in cells]
write("puzzle", ["Theme: " + ", ".join(theme)] + rows + [""] + [f"{label}. ?" for label in labels])
columns = ["".join(line).replace("[", "").replace("]", "") for line in zip(*cells)]
write("words", [f"{word};60" for column in columns for word in column.split("#") if word])
themed_rules = [
    {"rule": "theme", "min": 40_000, "max": 40_000},
    {"rule": "max_rebus", "count": 90_000},
    {"rule": "min_rating", "rating": 60},
    {"rule": "no_obscure_crossings", "below": 60},
]
assert "or 60 without the theme. Suits 7 of 7" in judge(1, "none", themed_rules)
