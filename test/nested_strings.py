#!/usr/bin/env python3
"""Types into nested strings in the built program, and has other people's decoders read what it saves:
Python's json, the real sh, and PyYAML where that's installed."""
import itertools
import json
from pathlib import Path

from driver import DOWN, ENTER, INTO_LAST_STRING, LEFT, edit, paste
from readers import has_yaml, printed, yaml

AWKWARD = 'a"b\\ \\\\n\t$HOME $(touch ran) `touch ran` é🐳\n\\\n!*\\'

# Each layer has the text of an empty string in its setting, and a decoder for that setting.
JSON = ('[""]', lambda text: json.loads(text)[0])
DOUBLE = ('printf %s "";', printed)
SINGLE = ("printf %s '';", printed)


def check_layers(layers, typed, then=""):
    """Builds the nested strings in the editor itself, and types in the innermost."""
    keys = "".join(empty + INTO_LAST_STRING for empty, _ in layers) + paste(typed) + then
    text = edit("sample", "", keys)
    for _, decode in layers:
        text = decode(text)
    assert text == typed, (layers, text)


def test_nestings_decode():
    for others in itertools.product([JSON, DOUBLE], repeat=2):
        for position in range(3):
            layers = [*others[:position], SINGLE, *others[position:]]
            check_layers(layers, AWKWARD)
            check_layers(layers, AWKWARD + "'", then=ENTER)
            check_layers(layers, AWKWARD + "'", then=DOWN + ENTER)
    assert not Path("ran").exists()


def test_yaml():
    layers = [("['']", lambda text: yaml.safe_load(text)[0]), DOUBLE]
    check_layers(layers, "it's: #1")
    check_layers(layers, AWKWARD + "\x7f\x85\u2028", then=ENTER)


def test_expansions_keep_their_meaning():
    for body, expected in [("$NAME", "Ada"), ("5$", "5$"), ("$(echo a)", "a"), ("$NAME\\\n", "Ada")]:
        saved = edit("a.sh", f'printf %s "{body}";', INTO_LAST_STRING + "NAME")
        assert printed(saved) == expected + "NAME", saved


def test_typed_signs_are_never_live():
    """The text before the caret must not pair up with what's typed, nor with its backslash."""
    starts = [("\\d", "\\"), ("$.", "$"), ("\\\\d", "\\"), ("$NAME.", "Ada"), ("$\\\n.", "$")]
    texts = ["$NAME", "`touch ran`", "(touch ran)", "{NAME}", "\\$NAME"]
    for (body, output), typed in itertools.product(starts, texts):
        saved = edit("a.sh", f'printf %s "{body}";', INTO_LAST_STRING + LEFT + paste(typed))
        assert printed(saved) == output + typed + body[-1], saved
    assert not Path("ran").exists()


test_nestings_decode()
if has_yaml():
    test_yaml()
test_expansions_keep_their_meaning()
test_typed_signs_are_never_live()
