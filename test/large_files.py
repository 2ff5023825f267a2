#!/usr/bin/env python3
"""Edits files of 10 MB in the built program, and prints how long that takes."""
import json
import time

from driver import BACKSPACE, ENTER, ESCAPE, INTO_LAST_STRING, LEFT, STEP_IN, TEXT_END, TEXT_START
from driver import UNQUOTE, edit


def test_large_file():
    """A 10 MB file on one line, with a 1 MB command that has to change its style."""
    filler, argument = ["a setting"] * 700_000, 'say "hi" $5; ' * 75_000
    contents = json.dumps([*filler, f"echo '{argument}'"])
    started = time.monotonic()
    saved = edit("large.json", contents, INTO_LAST_STRING + LEFT + STEP_IN + "it's" + ENTER + " ok")
    print(f"the large file took {time.monotonic() - started:.1f} s")
    escaped = argument.replace('"', '\\"').replace("$", "\\$")
    assert json.loads(saved) == [*filler, f'echo "{escaped}it\'s ok"']


def test_alt_in_large_file():
    """Each key takes far longer here than an Esc waits for the rest of an Alt pair."""
    filler = ["a setting"] * 700_000
    keys = INTO_LAST_STRING + "".join(ESCAPE + key for key in [BACKSPACE, "b", "é", "P"]) + '"'
    assert json.loads(edit("large.json", json.dumps([*filler, "x\n"]), keys)) == [*filler, 'x\n"']


def test_large_block():
    """A 1 MB block in a block, after a 9 MB line, that has to become a JSON string."""
    filler, script = "# " + "a comment " * 900_000, 'say "hi"\n\n' * 100_000
    lines = script.replace("say", "    say")
    started = time.monotonic()
    keys = TEXT_END + LEFT * 3 + STEP_IN * 2 + ENTER + "ok" + TEXT_START + " " + ENTER
    saved = edit("large.yml", f"{filler}\na: |+\n  b: |+\n{lines}", keys)
    print(f"the large block took {time.monotonic() - started:.1f} s")
    value = " " + script[:-3] + "\nok" + script[-3:]
    assert saved == f"{filler}\na: |+\n  b: {json.dumps(value)}\n"


def test_large_value():
    """A 1 MB value in a block, after a 9 MB line, that loses its quotes and 200,000 escapes."""
    filler, command = "# " + "a comment " * 900_000, 'say "hi";' * 100_000
    started = time.monotonic()
    keys = TEXT_END + LEFT * 2 + STEP_IN * 2 + UNQUOTE + " ok"
    saved = edit("large.yml", f"{filler}\na: |\n  b: {json.dumps(command)}\n", keys)
    print(f"the large value took {time.monotonic() - started:.1f} s")
    assert saved == f"{filler}\na: |\n  b: {command} ok\n"


test_large_file()
test_alt_in_large_file()
test_large_block()
test_large_value()
