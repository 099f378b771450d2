#!/usr/bin/env python3
"""Tries generated links in the past folder, against where the system says that they end."""
import os
import pathlib
import random
import shutil
import subprocess

random.seed(1)
SAMPLE = pathlib.Path(__file__).resolve().parent.parent / "sample"
REPORT = (SAMPLE / "report.txt").read_text()
HERE = pathlib.Path.cwd().resolve()
PAST = HERE / "past"

# Only a link can reach this puzzle, so the report shows whether it was read.
HIDDEN = os.fsdecode(b"past/.store/caf\xe9.txt")
for folder in ["past/a/b", "past/c", "past/.store", "past-2", "away"]:
    os.makedirs(folder)
for name in [HIDDEN, "past-2/paddle.txt", "away/paddle.txt"]:
    shutil.copy(SAMPLE / "past/paddle.txt", name)
for name in ["past/old.txt", "past/a/b/old.txt", "past/c/old.txt"]:
    pathlib.Path(name).write_text("Published: Harbor Herald 2020-01-06\nDOG\n")
os.mkfifo("away/pipe")
os.symlink("past", "alias")
os.symlink("../away", "past/.exit")

LINKS = ["past/link", "past/a/link", "past/a/b/link", "past/c/link"]
# The program never lists these, but a link may lead through one.
STOPS = ["past/.stop", "away/stop"]
FILES = [HIDDEN, "past/old.txt", "past/a/b/old.txt", "past/c/old.txt"]
OUTSIDE = ["away/paddle.txt", "past-2/paddle.txt", "past/.exit/paddle.txt", "away/pipe", "."]
FOLDERS = ["past", "past/a", "past/.store"]
MISSING = ["past/gone", "away/gone", "past/old.txt/below"]
PLACES = FILES * 4 + [HIDDEN] * 4 + OUTSIDE + FOLDERS + MISSING + LINKS + STOPS * 3


def judge(past="past"):
    options = [f"--standards={SAMPLE}/standards.json", f"--words={SAMPLE}/words.txt"]
    command = [os.environ["PROGRAM"], "judge", SAMPLE / "puzzle.txt", *options]
    command += [f"--past={past}", "--from=2027-01-11"]
    result = subprocess.run(command, capture_output=True, text=True, timeout=60)
    return result.returncode, result.stdout, result.stderr


def spell(place, link):
    folder = os.path.dirname(link)
    return random.choice([
        os.path.relpath(place, folder),
        f"{os.path.relpath('.', folder)}/{place}",
        f"{HERE}/{place}",
        f"{HERE}/{place.replace('past/', 'alias/')}",
    ])


def fault(link):
    if not os.path.exists(link):
        return "leads nowhere"
    end = pathlib.Path(link).resolve()
    if PAST not in [end, *end.parents]:
        return "leads outside the past folder"
    return "leads to a folder" if end.is_dir() else None


UNLINKED = judge()
assert "Suits 5 of 8" in UNLINKED[1], UNLINKED
seen = set()
for _ in range(600):
    links = sorted(random.sample(LINKS, random.randint(1, 2)))
    targets = {link: spell(random.choice(PLACES), link) for link in links + STOPS}
    for link, target in targets.items():
        os.symlink(target, link)

    past = random.choice(["past", "alias", str(PAST), "away/../past"])
    if bad := next(filter(fault, links), None):
        expected = (2, "", f"crossword: {bad.replace('past', past)}: this link {fault(bad)}\n")
        seen.add(fault(bad))
    else:
        is_reached = any(os.path.samefile(link, HIDDEN) for link in links)
        expected = (0, REPORT, "") if is_reached else UNLINKED
        seen.add(is_reached)

    found = judge(past)
    assert found == expected, (past, targets, found, expected)
    for link in targets:
        os.remove(link)
assert len(seen) == 5, seen

# However the folder is named, a link is read, and a mistake in its puzzle names the link.
os.symlink(HERE / HIDDEN, "past/a/link")
for past in ["past/", "past/.", "./alias//"]:
    assert judge(past) == (0, REPORT, ""), past
pathlib.Path(HIDDEN).write_text("CANOE\n")
assert judge() == (2, "", "crossword: past/a/link: a past puzzle needs a Published header\n")
os.remove(HIDDEN)
os.mkfifo(HIDDEN)
not_a_file = "it's a pipe, a socket or a device that can't be used here"
assert judge() == (2, "", f"crossword: past/a/link: {not_a_file}\n")
