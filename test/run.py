#!/usr/bin/env python3
"""Types into the built program on a pseudo-terminal, and has other people's decoders read what it
saves: Python's json, the real sh, and PyYAML where that's installed."""
import itertools
import json
import os
import subprocess
import time
from pathlib import Path

from driver import BACKSPACE, DOWN, ESCAPE, LEFT, QUIT, STEP_IN, TEXT_END, TEXT_START, UNQUOTE
from driver import edit, paste

try:
    import yaml
except ImportError:
    yaml = None

AWKWARD = 'a"b\\ \\\\n\t$HOME $(touch ran) `touch ran` é🐳\n\\\n!*\\'


def from_shell(command):
    env = {"PATH": os.defpath, "NAME": "Ada"}
    return subprocess.check_output(["sh", "-c", command], env=env).decode()


# Each layer has the text of an empty string in its setting, and a decoder for that setting.
JSON = ('[""]', lambda text: json.loads(text)[0])
DOUBLE = ('printf %s "";', from_shell)
SINGLE = ("printf %s '';", from_shell)
INTO_STRING = TEXT_END + LEFT + LEFT + STEP_IN


def check_layers(layers, typed, then=""):
    """Builds the nested strings in the editor itself, and types in the innermost."""
    keys = "".join(empty + INTO_STRING for empty, _ in layers) + paste(typed) + then
    text = edit("sample", "", keys)
    for _, decode in layers:
        text = decode(text)
    assert text == typed, (layers, text)


def test_nestings_decode():
    for others in itertools.product([JSON, DOUBLE], repeat=2):
        for position in range(3):
            layers = [*others[:position], SINGLE, *others[position:]]
            check_layers(layers, AWKWARD)
            check_layers(layers, AWKWARD + "'", then="\r")
            check_layers(layers, AWKWARD + "'", then=DOWN + "\r")
    assert not Path("ran").exists()


def test_yaml():
    if yaml is None:
        return print("PyYAML isn't installed, so YAML wasn't compared with it")
    layers = [("['']", lambda text: yaml.safe_load(text)[0]), DOUBLE]
    check_layers(layers, "it's: #1")
    check_layers(layers, AWKWARD + "\x7f\x85\u2028", then="\r")


def test_expansions_keep_their_meaning():
    for body, expected in [("$NAME", "Ada"), ("5$", "5$"), ("$(echo a)", "a"), ("$NAME\\\n", "Ada")]:
        saved = edit("a.sh", f'printf %s "{body}";', INTO_STRING + "NAME")
        assert from_shell(saved) == expected + "NAME", saved


def test_typed_signs_are_never_live():
    """The text before the caret must not pair up with what's typed, nor with its backslash."""
    starts = [("\\d", "\\"), ("$.", "$"), ("\\\\d", "\\"), ("$NAME.", "Ada"), ("$\\\n.", "$")]
    texts = ["$NAME", "`touch ran`", "(touch ran)", "{NAME}", "\\$NAME"]
    for (body, printed), typed in itertools.product(starts, texts):
        saved = edit("a.sh", f'printf %s "{body}";', INTO_STRING + LEFT + paste(typed))
        assert from_shell(saved) == printed + typed + body[-1], saved
    assert not Path("ran").exists()


def test_read_only_file():
    """The file is reached by a link, and is in another folder."""
    Path("locked").mkdir()
    for name, answers, saved in [("no", "n" + QUIT + "y", "a"), ("yes", "y" + QUIT, "ba")]:
        Path(name).symlink_to(f"locked/{name}")
        assert edit(name, "a", "b", mode=0o444, after_save=answers) == saved
        assert Path(name).is_symlink() and Path(name).stat().st_mode == 0o100444
    assert sorted(os.listdir("locked")) == ["no", "yes"]


def test_large_file():
    """A 10 MB file on one line, with a 1 MB command that has to change its style."""
    filler, argument = ["a setting"] * 700_000, 'say "hi" $5; ' * 75_000
    contents = json.dumps([*filler, f"echo '{argument}'"])
    started = time.monotonic()
    saved = edit("large.json", contents, INTO_STRING + LEFT + STEP_IN + "it's\r ok")
    print(f"the large file took {time.monotonic() - started:.1f} s")
    escaped = argument.replace('"', '\\"').replace("$", "\\$")
    assert json.loads(saved) == [*filler, f'echo "{escaped}it\'s ok"']


def test_alt_in_large_file():
    """Each key takes far longer here than an Esc waits for the rest of an Alt pair."""
    filler = ["a setting"] * 700_000
    keys = INTO_STRING + "".join(ESCAPE + key for key in [BACKSPACE, "b", "é", "P"]) + '"'
    assert json.loads(edit("large.json", json.dumps([*filler, "x\n"]), keys)) == [*filler, 'x\n"']


def test_large_block():
    """A 1 MB block in a block, after a 9 MB line, that has to become a JSON string."""
    filler, script = "# " + "a comment " * 900_000, 'say "hi"\n\n' * 100_000
    lines = script.replace("say", "    say")
    started = time.monotonic()
    keys = TEXT_END + LEFT * 3 + STEP_IN * 2 + "\rok" + TEXT_START + " \r"
    saved = edit("large.yml", f"{filler}\na: |+\n  b: |+\n{lines}", keys)
    print(f"the large block took {time.monotonic() - started:.1f} s")
    value = " " + script[:-3] + "\nok" + script[-3:]
    assert saved == f"{filler}\na: |+\n  b: {json.dumps(value)}\n"


def test_large_value():
    """A 1 MB value in a block, after a 9 MB line, that loses its quotes and 200,000 escapes."""
    filler, command = "# " + "a comment " * 900_000, 'say "hi";' * 100_000
    started = time.monotonic()
    keys = TEXT_END + LEFT * 2 + STEP_IN * 2 + UNQUOTE + " ok"
    saved = edit("large.yml", f"{filler}\na: |\n  b: {json.dumps(command)}\n", keys)
    print(f"the large value took {time.monotonic() - started:.1f} s")
    assert saved == f"{filler}\na: |\n  b: {command} ok\n"


test_nestings_decode()
test_yaml()
test_expansions_keep_their_meaning()
test_typed_signs_are_never_live()
test_read_only_file()
test_large_file()
test_alt_in_large_file()
test_large_block()
test_large_value()
