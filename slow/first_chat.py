#!/usr/bin/env python3
"""Runs README.md's first chat, from the build on, and checks that it prints what's shown.

Run this by hand. It builds the broker and uses port 7000, as a reader would.
"""
import difflib
import pathlib
import re
import subprocess

PROJECT = pathlib.Path(__file__).resolve().parent.parent


def without_times(lines):
    return [re.sub(r"\d{4}-\d\d-\d\dT\S+Z", "TIME", line) for line in lines]


readme = (PROJECT / "README.md").read_text()
section = readme.split("\n## A first chat\n")[1].split("\n## ")[0]
commands, shown = [], []
for kind, block in re.findall(r"```(sh|console)\n(.*?)```", section, re.DOTALL):
    if kind == "sh":  # README.md doesn't show what these print.
        commands.append(f"{{\n{block}}} >&2")
    else:
        commands += [line[2:] for line in block.splitlines() if line.startswith("$ ")]
        shown += [line for line in block.splitlines() if not line.startswith("$ ")]

printed = subprocess.check_output(["bash", "-c", "\n".join(commands)], cwd=PROJECT, text=True)
expected, actual = without_times(shown), without_times(printed.splitlines())
assert expected and actual == expected, "\n".join(difflib.ndiff(expected, actual))
print(f"The first chat printed all {len(shown)} lines as shown.")
