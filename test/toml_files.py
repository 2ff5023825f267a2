#!/usr/bin/env python3
"""Types into each string of generated TOML files in the built program. Python's tomllib has to load
what's saved, and find just that change, in just that value."""
import itertools
import random
import re
import tomllib

from driver import ENTER, READ_AS, STEP_IN, TEXT_END, edit, keys_to, paste

# What each kind of string may have around its mark. None of these ends with a quote.
PIECES = {
    "'": ["a", " ", "\t", '"a', '"""a', "\\", "#", "$A", "`", "é"],
    '"': ["a", " ", "'a", "'''a", '\\"a', "\\\\", "\\n", "\\u00E9", "#", "$A", "$(", "`"],
    "'''": ["a", "\n", "'a'a", "''a", '"a', '"""a', "\\", "#", "\nb = 'a' "],
    '"""': ["a", "\n", '"a"a', '""a', '\\"""a', "'''a", "\\\\", "\\\n", "#", '\nb = "a" '],
}
COMMENTS = ["", " # a", "#it's", ' # 5"', '#"""', " # '''"]
TYPED = ['$5 `a` "b" \\n\\ #\té🐳', '"""', "it's", "'''", "a\nb = 1", "\x1b", "\x7f"]


def any_file(rng):
    """Returns a file, and the quotes of each string in it by the string's mark."""
    quotes_by_mark, numbers = {}, itertools.count()

    def filling(quotes):
        return "".join(rng.choices(PIECES[quotes], k=rng.randrange(4)))

    def key():
        quote = rng.choice(["", "", "'", '"'])
        return f"{quote}k{next(numbers)}{quote and filling(quote)}{quote}"

    def pair(depth):
        return key() + rng.choice([" = ", "=", "\t= "]) + value(depth)

    def value(depth):
        kind = rng.randrange(4) if depth else None
        if kind == 0:
            gaps = ["", " ", rng.choice(COMMENTS) + "\n"]
            return "[" + ",".join(rng.choice(gaps) + value(depth - 1) for _ in range(2)) + "]"
        if kind == 1:
            return "{ " + ", ".join(pair(depth - 1) for _ in range(2)) + " }"
        quotes, mark = rng.choice(list(PIECES)), f"<{next(numbers)}>"
        quotes_by_mark[mark] = quotes
        # Triple quotes may have one or two more quotes just inside them.
        first, last = (quotes[: rng.randrange(len(quotes))] for _ in range(2))
        return f"{quotes}{first}a{filling(quotes)}{mark}{filling(quotes)}{last}{quotes}"

    lines = [rng.choice([pair, pair, pair, lambda _: f"[a.{key()}]"])(2) for _ in range(5)]
    line_break = rng.choice(["\n", "\r\n"])
    text = "".join(line + rng.choice(COMMENTS) + "\n" for line in lines + ["e = ['', \"\"]"])
    return text.replace("\n", line_break), quotes_by_mark


def with_typed(tree, mark, typed):
    if isinstance(tree, dict):
        return {key: with_typed(branch, mark, typed) for key, branch in tree.items()}
    if isinstance(tree, list):
        return [with_typed(branch, mark, typed) for branch in tree]
    return tree.replace(mark, typed + mark)


def check(before, mark, quotes, rng):
    loaded = tomllib.loads(before)
    step_in = keys_to(before, before.index(mark)) + STEP_IN
    if len(quotes) == 3:
        # Nothing has opened, so this key goes to the end of the file.
        assert edit("a.toml", before, step_in + TEXT_END + "#") == before + "#", (before, mark)
        return

    for typed in rng.sample(TYPED, 4):
        needs_json = quotes == "'" and re.search("['\n\x1b\x7f]", typed)
        # No other reading of the string may spoil the file either.
        keys = step_in + READ_AS * rng.randrange(3) + paste(typed) + (ENTER if needs_json else "")
        after = edit("a.toml", before, keys)
        assert tomllib.loads(after) == with_typed(loaded, mark, typed), (before, after)


for seed in range(20):
    rng = random.Random(seed)
    text, quotes_by_mark = any_file(rng)
    for mark, quotes in quotes_by_mark.items():
        check(text, mark, quotes, rng)
