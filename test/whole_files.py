#!/usr/bin/env python3
"""Edits each string of some whole files in the built program, and has real decoders say whether it
found the right string and guessed the right style.

In the samples, a string to type in has the word MARK, or OFFER if an apostrophe there needs another
style. What's typed comes out wrong in any style but the right one."""
import json
import random
import re
import tomllib
from pathlib import Path

from driver import ENTER, STEP_IN, TEXT_START, edit, keys_to, paste
from readers import has_yaml, printed_by_all, yaml

SAMPLES = Path(__file__).parent / "samples"
TYPED = """it's "$NAME" \\n\\\\ `touch ran` $(touch ran) é\\"""


def check_marks(name, text, decode):
    """Types at each mark in turn. The decoder has to see just that change, in just that place."""
    marks = list(re.finditer("MARK|OFFER", text))
    assert marks
    for mark in marks:
        before = text[: mark.start()] + "HERE" + text[mark.end() :]
        accept = ENTER if mark[0] == "OFFER" else ""
        # A step inward does nothing once the caret is in the innermost string.
        keys = keys_to(before, mark.start()) + STEP_IN * 4 + paste(TYPED) + accept
        after = edit(name, before, keys)
        expected = [value.replace("HERE", TYPED + "HERE") for value in decode(before)]
        assert any(TYPED in value for value in expected), before
        assert decode(after) == expected, after
    assert not Path("ran").exists()


def test_shell_scripts():
    paragraphs = (SAMPLES / "entrypoint.txt").read_text().strip().split("\n\n")
    header = "#!/bin/sh\nlog() { printf '<%s>\\n' \"$@\"; }"
    for seed, name in enumerate(["entrypoint.sh", "entrypoint"]):
        check_marks(name, "\n\n".join([header, *paragraphs]) + "\n", printed_by_all)
        random.Random(seed).shuffle(paragraphs)


def scalars(text):
    return [token for token in yaml.scan(text) if isinstance(token, yaml.ScalarToken)]


def check_quoted_values(name, text):
    """Types at the start of each string that PyYAML finds, unless it's folded over lines."""
    tokens = scalars(text)
    for index, token in enumerate(tokens):
        if token.style in ("'", '"') and token.start_mark.line == token.end_mark.line:
            accept = ENTER if token.style == "'" else ""
            typed = TYPED + ": #\n"
            keys = keys_to(text, token.start_mark.index) + STEP_IN + paste(typed) + accept
            after = edit(name, text, keys)
            expected = [each.value for each in tokens]
            expected[index] = typed + token.value
            assert [each.value for each in scalars(after)] == expected, after
            assert after.startswith(text[: token.start_mark.index]), after
            assert after.endswith(text[token.end_mark.index :]), after


def check_unquoted_values(name, text):
    """Steps in at each scalar without quotes, and types at the top of the pane that's then open."""
    properties = (yaml.AnchorToken, yaml.TagToken)
    tokens = [each for each in yaml.scan(text) if not isinstance(each, properties)]
    for previous, token in zip(tokens, tokens[1:]):
        if not isinstance(token, yaml.ScalarToken) or token.style in ("'", '"'):
            continue
        is_one_line = token.start_mark.line == token.end_mark.line
        is_layer = token.value.strip("\n") and (token.style == "|" or token.plain and is_one_line)
        after = edit(name, text, keys_to(text, token.start_mark.index) + STEP_IN + TEXT_START + "x")
        if is_layer and not isinstance(previous, yaml.KeyToken):
            expected = [
                "x" * (each.start_mark.index == token.start_mark.index) + each.value
                for each in scalars(text)
            ]
            assert [each.value for each in scalars(after)] == expected, after
        else:
            assert after == "x" + text, after


def leaves(tree):
    if isinstance(tree, (dict, list)):
        branches = tree.values() if isinstance(tree, dict) else tree
        return [leaf for branch in branches for leaf in leaves(branch)]
    return [tree]


def embedded_values(text):
    """The file's values, with the one that's being edited read as its key says, or else run."""
    decoders = {".json": json.loads, ".toml": tomllib.loads, ".yaml": yaml.safe_load}
    values = []
    for token in scalars(text):
        if "HERE" in token.value:
            values += leaves(decoders.get(Path(values[-1]).suffix, printed_by_all)(token.value))
        else:
            values.append(token.value)
    return values


def test_yaml_files():
    for name in ["compose.yaml", "kubernetes.yaml"]:
        text = (SAMPLES / name).read_text()
        check_marks(name, text, embedded_values)
        check_quoted_values(name, text)
        check_quoted_values("windows.yml", text.replace("\n", "\r\n"))
        check_unquoted_values(name, text)

    # Tools lay the same data out in other ways. Without allow_unicode, é would be written as \xE9,
    # which the editor refuses to open.
    services = yaml.safe_load((SAMPLES / "compose.yaml").read_text())["services"]
    for layout in [{"width": 30}, {"default_flow_style": True}, {"canonical": True}]:
        check_quoted_values("dumped.yaml", yaml.safe_dump(services, allow_unicode=True, **layout))


def any_node(rng, depth):
    """A YAML tree of awkward text, in any mix of styles."""
    if depth == 0 or rng.random() < 0.2:
        text = "a" + "".join(rng.choices([*"aaa   ''\"\"\\\n#:-|[],&"], k=rng.randrange(16)))
        style = rng.choice([None, None, "'", '"', "|", ">"])
        return yaml.ScalarNode("tag:yaml.org,2002:str", text[rng.randrange(2) :], style=style)
    is_flow = rng.random() < 0.2
    values = [any_node(rng, depth - 1) for _ in range(rng.randrange(1, 4))]
    if rng.random() < 0.5:
        return yaml.SequenceNode("tag:yaml.org,2002:seq", values, flow_style=is_flow)
    pairs = [(any_node(rng, 0), value) for value in values]
    return yaml.MappingNode("tag:yaml.org,2002:map", pairs, flow_style=is_flow)


def test_generated_yaml():
    for seed in range(30):
        rng = random.Random(seed)
        text = yaml.serialize(any_node(rng, 3), width=rng.choice([20, 80]))
        check_quoted_values("any.yaml", text)
        check_unquoted_values("any.yaml", text)


test_shell_scripts()
if has_yaml():
    test_yaml_files()
    test_generated_yaml()
