#!/usr/bin/env python3
"""Edits each string of some whole files in the built program, and has real decoders say whether it
found the right string and guessed the right style.

In the samples, a string to type in has the word MARK, or OFFER if an apostrophe there needs another
style. What's typed comes out wrong in any style but the right one."""
import os
import random
import re
import shutil
import subprocess
from pathlib import Path

from driver import LINE_END, RIGHT, STEP_IN, edit, paste

SAMPLES = Path(__file__).parent / "samples"
TYPED = """it's "$NAME" \\n\\\\ `touch ran` $(touch ran) é\\"""
SHELLS = [shell for shell in ["sh", "bash"] if shutil.which(shell)]


def keys_to(text, index):
    lines = text[:index].split("\n")
    return (LINE_END + RIGHT) * (len(lines) - 1) + RIGHT * len(lines[-1])


def check_marks(name, text, decode):
    """Types at each mark in turn. The decoder has to see just that change, in just that place."""
    marks = list(re.finditer("MARK|OFFER", text))
    assert marks
    for mark in marks:
        before = text[: mark.start()] + "HERE" + text[mark.end() :]
        accept = "\r" if mark[0] == "OFFER" else ""
        # A step inward does nothing once the caret is in the innermost string.
        keys = keys_to(before, mark.start()) + STEP_IN * 4 + paste(TYPED) + accept
        after = edit(name, before, keys)
        expected = [value.replace("HERE", TYPED + "HERE") for value in decode(before)]
        assert any(TYPED in value for value in expected), before
        assert decode(after) == expected, after
    assert not Path("ran").exists()


def outputs(script):
    """What each shell prints for a script."""
    env = {"PATH": os.defpath, "NAME": "Ada", "NUMBER": "2"}
    return [subprocess.check_output([shell, "-c", script], env=env).decode() for shell in SHELLS]


def test_shell_scripts():
    paragraphs = (SAMPLES / "entrypoint.txt").read_text().strip().split("\n\n")
    header = "#!/bin/sh\nlog() { printf '<%s>\\n' \"$@\"; }"
    for seed, name in enumerate(["entrypoint.sh", "entrypoint"]):
        check_marks(name, "\n\n".join([header, *paragraphs]) + "\n", outputs)
        random.Random(seed).shuffle(paragraphs)


test_shell_scripts()
