#!/usr/bin/env python3
"""Adds the library to a new project, with no grants, and runs README.md's example there."""
import pathlib
import re
import subprocess

LIBRARY = pathlib.Path(__file__).resolve().parent.parent
README = (LIBRARY / "README.md").read_text(encoding="utf-8")


def shown(language):
    [block] = re.findall(f"^```{language}\n(.*?)^```$", README, re.DOTALL | re.MULTILINE)
    return block


def stet(*args, folder="user"):
    result = subprocess.run(["stet", *args], cwd=folder, capture_output=True, text=True)
    assert result.returncode == 0, result.stdout + result.stderr
    return result.stdout


stet("new", "user", "tool", "empty", folder=".")
[name] = re.findall(r"^    stet add FOLDER (\S+)$", README, re.MULTILINE)
stet("add", str(LIBRARY), name)
pathlib.Path("user/src/main.stet").write_text(shown("stet"), encoding="utf-8")
printed = stet("run")
assert printed.rstrip() == shown("text").rstrip(), printed
