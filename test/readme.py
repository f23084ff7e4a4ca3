#!/usr/bin/env python3
"""Checks that README.md shows the steps that are tested and proved, and that its examples run."""

import re
import subprocess
import tempfile
from pathlib import Path


def stet(*args, cwd=None):
    done = subprocess.run(["stet", *args], cwd=cwd, capture_output=True, text=True)
    assert done.returncode == 0, done.stdout + done.stderr
    return done.stdout


def declarations(source):
    """Returns each type and function, without `pub`, comments or blank lines."""
    source = re.sub(r"\s*//.*", "", source)
    source = re.sub(r"^pub ", "", re.sub(r"\n+", "\n", source), flags=re.M)
    return [found.strip() for found in re.findall(r"^(?:fn|data|type) .*(?:\n[ )}].*)*", source, re.M)]


examples = re.findall(r"^```stet\n(.*?)^```$", Path("README.md").read_text(), re.M | re.S)

# `--code` leaves out the claims and proofs, and numbers the lines.
recipes = declarations(re.sub(r"^ *\d+ \| ?", "", stet("doc", "recipes.stet", "--code"), flags=re.M))
assert recipes
shown = declarations("\n".join(examples))
for recipe in recipes:
    assert recipe in shown, f"README.md doesn't show this as recipes.stet has it:\n{recipe}"

# Each example is run as a user's program, and has to print what its comments say.
with tempfile.TemporaryDirectory() as program:
    stet("new", program, "tool", "empty")
    stet("add", str(Path.cwd()), "local/markers", cwd=program)
    for example in examples:
        Path(program, "src/main.stet").write_text(example)
        expected = re.findall(r"Console\.print\(.*\)  // (.*)", example)
        printed = stet("run", "src/main.stet", cwd=program).splitlines()
        assert expected and printed == expected, f"{example}\nprinted {printed}"
