#!/usr/bin/env python3
"""Presses generated keys in YAML's plain values and blocks, in the built program. A slow model asks
PyYAML whether each edit can be made or has to wait, and PyYAML has to read what's saved as the model
expects. The same model says whether Ctrl-U can take a value's quotes off."""
import json
import random
import re

from driver import BACKSPACE, DELETE, DOWN, ENTER, ESCAPE, LINE_END, LINE_START, RIGHT, STEP_IN
from driver import UNDO, UNQUOTE, check_each, edit, keys_to, paste
from readers import has_yaml, yaml

# What PyYAML takes for strings, though YAML 1.2's core schema or 1.1's types don't.
OTHER_TYPES = re.compile(
    r"[yYnN]|0o[0-7]+|[-+]?(\.[0-9]+|[0-9]+(\.[0-9]*)?)([eE][-+]?[0-9]+)?"
    r"|[-+]\.[0-9][0-9_]*([eE][-+][0-9]+)?"
)
PLAIN_SETTINGS = [
    *["k: @", "k: &a @  # why\nl: m\n", "- @\n- l\n", "k:\n  @\n\n  # why\n"],
    *["? k\n: @\n", "---\n@\n"],
    *["[@]", "k: [l, @ , m]\n", "{k: @, l: m}", '{"k":@}', "k: [\n  l: @\n]\n", "k: !!str @\n"],
]
# Each has the indentation that its block gets.
BLOCK_SETTINGS = [("k: @l: m\n", 2), ("k:\n- &a @# why\n", 2), ("- k: @  l: m\n", 4), ("- - @", 4)]
SPACES = [*"\xa0\xa0\u2003\u3000"]
PLAIN_KEYS = [*"aaano   ::##-?,]*'\"\t\n\x1b.1%", "--- ", *SPACES, *[BACKSPACE, DELETE] * 6]
BLOCK_KEYS = [*"aaa   \n\n\n\n#:'\t\x1b", "\n a", "---", *SPACES, *[BACKSPACE, DELETE] * 5]
QUOTED_PIECES = [*"aaaaaaaaaaaa  ::##-?,[}*&!|'\"\\/\t\n.1%é", "no", "--- ", "...", *SPACES]


def is_string(text):
    tag = yaml.resolver.Resolver().resolve(yaml.ScalarNode, text, (True, False))
    return tag.endswith(":str") and not OTHER_TYPES.fullmatch(text)


def reading(text, loader=yaml.Loader):
    """All that YAML finds in a file, but for its styles."""
    fields = ["anchor", "tag", "value"]
    try:
        events = yaml.parse(text, loader)
        return [(type(e), *(getattr(e, name, None) for name in fields)) for e in events]
    except yaml.YAMLError:
        return None


class Value:
    """A model of one plain value or block in a file. Only a block has a header."""

    def __init__(self, rng, is_plain=False):
        if is_plain or rng.random() < 0.5:
            self.header, self.setting = None, rng.choice(PLAIN_SETTINGS)
            self.text = rng.choice(["a", "non", "a b", "1a", "a:b#c", "-a", "_a_", "-_a:_'b'_#c"])
        else:
            self.setting, self.indent = rng.choice(BLOCK_SETTINGS)
            chomping, ending = rng.choice([("", "\n"), ("-", ""), ("+", "\n"), ("+", "\n\n")])
            self.header = "|" + chomping + rng.choice(["", "2"]) + rng.choice(["", " # why"])
            self.text = rng.choice(["a", "\na", "a\n b", "a\n\nb\n ", "_", "_a\n_"]) + ending
        self.text = self.text.replace("_", rng.choice(SPACES))

    def written(self, text):
        if self.header:
            lines = [line and " " * self.indent + line for line in text.split("\n")]
            text = "\n".join([self.header, *lines]) + ("" if text.endswith("\n") else "\n")
        return self.setting.replace("@", text)

    def quoted(self, text):
        return self.setting.replace("@", json.dumps(text) + ("\n" if self.header else ""))

    def holds(self, text):
        has_type = not self.header and "!!str" not in self.setting and not is_string(text)
        is_read = reading(self.written(text)) == reading(self.quoted(text))
        # PyYAML reads [-], but YAML 1.2 has no such plain value.
        is_dash = not self.header and text == "-"
        # It also reads a block that starts with a tab, which libyaml does only after a digit.
        has_tab = self.header and "2" not in self.header and text.lstrip("\n").startswith("\t")
        return bool(text.strip("\n")) and is_read and not (has_type or is_dash or has_tab)

    def has_offer(self, text):
        bare = text.rstrip("\n")
        return not (self.header and (self.holds(bare) or self.holds(bare + "\n")))


def in_block(text):
    return "k: |+\n" + re.sub(r"(?m)^(?=.)", "  ", text)


def under_quoted_key(text):
    return in_block('"a b": "c"\n---\n' + text)


def in_json(text):
    return json.dumps(text, ensure_ascii=False)


# Ways to store a file: how it's written, how many layers that adds, and how it's read.
WRAPPERS = [
    (lambda text: text, 0, lambda text: text),
    (lambda text: text.replace("\n", "\r\n"), 0, lambda text: text.replace("\r\n", "\n")),
    (lambda text: in_block("---\n" + text), 1, lambda text: yaml.safe_load(text)["k"][4:]),
    (under_quoted_key, 1, lambda text: yaml.safe_load(text)["k"].split("---\n", 1)[1]),
    (lambda text: in_json("---\n" + text), 1, lambda text: json.loads(text)[4:]),
]


def check_session(seed):
    rng = random.Random(seed)
    value = Value(rng)
    wrap, depth, unwrap = rng.choice(WRAPPERS)
    before = wrap(value.written(value.text))
    made = shown = value.text
    caret = rng.randrange(len(shown) + 1)
    setting = wrap(value.setting)
    keys = keys_to(setting, setting.index("@")) + STEP_IN * (depth + 1) + RIGHT * caret

    for key in rng.choices(BLOCK_KEYS if value.header else PLAIN_KEYS, k=rng.randrange(1, 12)):
        if key == BACKSPACE:
            shown, caret = shown[: max(caret - 1, 0)] + shown[caret:], max(caret - 1, 0)
        elif key == DELETE:
            shown = shown[:caret] + shown[caret + 1 :]
        else:
            shown, caret = shown[:caret] + key + shown[caret:], caret + len(key)
        keys += key if key in (BACKSPACE, DELETE) else paste(key)
        made = shown if value.holds(shown) else made

    # Esc drops what's waiting, and leaves the last edit that could be made, in the same style.
    after = edit("a.yml", before, keys + ESCAPE)
    assert after == wrap(value.written(made)), (seed, before, keys, after)
    if value.header and yaml.__with_libyaml__:
        assert reading(unwrap(after), yaml.CLoader) == reading(value.quoted(made)), (seed, after)

    if shown != made and value.has_offer(shown):
        after = edit("a.yml", before, keys + rng.choice(["", DOWN]) + ENTER)
        assert reading(unwrap(after)) == reading(value.quoted(shown)), (seed, before, keys, after)
        assert after.count("# why") == before.count("# why"), (seed, after)
        assert "|" not in unwrap(after), (seed, after)


def any_quoted(text, rng):
    if text.isprintable() and rng.random() < 0.5:
        return "'" + text.replace("'", "''") + "'"
    spellings = [[f"\\u{ord(char):04X}", *[in_json(char)[1:-1]] * 3] for char in text]
    return '"' + "".join(map(rng.choice, spellings)) + '"'


def check_unquoting(seed):
    """The quotes come off just where the text can be a plain value, and one undo puts them back."""
    rng = random.Random(seed)
    value = Value(rng, is_plain=True)
    wrap, depth, unwrap = rng.choice(WRAPPERS)
    text = "".join(rng.choices(QUOTED_PIECES, k=rng.randrange(5)))
    before = wrap(value.written(any_quoted(text, rng)))
    setting = wrap(value.setting)
    keys = keys_to(setting, setting.index("@")) + STEP_IN * (depth + 1) + UNQUOTE

    after = edit("a.yml", before, keys)
    assert after == (wrap(value.written(text)) if value.holds(text) else before), (seed, after)
    if yaml.__with_libyaml__:
        assert reading(unwrap(after), yaml.CLoader) == reading(unwrap(before)), (seed, after)
    if after != before:
        assert edit("a.yml", before, keys + UNDO) == before, seed


def check_types(seed):
    """Tries to open values that look like other types. Where one opens, it gains a first x."""
    rng = random.Random(seed)
    pieces = [*"0000115789..__::--+eExob", "59", ".inf", "2027-01-08", " 9:00:00", "T10:00:00", "Z"]
    texts = ["".join(rng.choices(pieces, k=rng.randrange(1, 6))).strip() for _ in range(100)]
    texts = [text for text in texts if text != "-" and not re.search(r"[-:] |:$", text)]
    keys = (LINE_END + STEP_IN + LINE_START + "x" + ESCAPE + LINE_END + RIGHT) * len(texts)
    after = edit("a.yml", "".join(f"k: {text}\n" for text in texts), keys)
    for text, line in zip(texts, after.splitlines(), strict=True):
        assert line == (f"k: x{text}" if is_string(text) else f"xk: {text}"), line


if __name__ == "__main__" and has_yaml():
    check_each(check_session, range(1000))
    check_each(check_unquoting, range(500))
    check_each(check_types, range(40))
