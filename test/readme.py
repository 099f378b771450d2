#!/usr/bin/env python3
"""Runs each command that README.md shows with its output, and expects just that output."""
import os
import pathlib
import re
import subprocess

PROJECT = pathlib.Path(__file__).resolve().parent.parent
README = (PROJECT / "README.md").read_text(encoding="utf-8")

os.mkdir("tmp")
os.symlink(os.environ["PROGRAM"], "tmp/main")
os.symlink(PROJECT / "sample", "sample")

EXAMPLE = r"^```sh\n(.*?)^```\n\n```output\n(.*?)^```$"
examples = re.findall(EXAMPLE, README, re.DOTALL | re.MULTILINE)
assert len(examples) == README.count("```sh") > 0, examples
for command, shown in examples:
    result = subprocess.run(command, shell=True, capture_output=True, text=True, timeout=60)
    assert (result.stdout, result.stderr) == (shown, ""), (command, result)
