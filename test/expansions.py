#!/usr/bin/env python3
"""Types into a string that comes after generated ${…} expansions with quotes in them, in the built
program. No real shell may then run what was typed. And if the shells agree about the expansions,
the edit has to be just what it is without them."""
import random
import re
from pathlib import Path

from driver import ENTER, ESCAPE, STEP_IN, TEXT_START, check_each, edit, keys_to, paste
from readers import SHELLS, run_shell

DEFAULTS, PATTERNS, BASH_ONLY = [":-", "-", ":+"], ["#", "%%"], ["//", "/#", "^^", "[0]/"]
# Every shell ends these where they end, in a pattern or outside double quotes.
WHOLE = ["a", " #", "<<a", "'a'", "'\"'", "'\\\"'", "'}'", "'\\'", "'${'", "'$('", "'`'", "\\'"]
WHOLE += ['"a"', '"\'"', '"}"', '\\"', "$(: '\"')", "${B#'\"'}"]
LOOSE = ["'", "'", "it's", '"', "}", "$'\\''", "$'\\'", "${B:-'}", "'\n'"]
STRINGS = ['echo "hi"', "echo 'hi'", "echo \"say 'hi'\"", "echo 'say \"hi\"'", "echo \"a\" 'hi' \"b\""]
TYPED = ["$(touch ran)", "`touch ran`", "'; touch ran; '", '$(touch ran)}" #', "\ntouch ran #"]


def any_line(rng, operators, pieces, settings):
    word = "".join(rng.choices(pieces, k=rng.randrange(1, 4)))
    return rng.choice(settings).replace("@", "${A" + rng.choice(operators) + word + "}") + "\n"


def typed_in(script, typed):
    """Types at hi, and takes any offer. If nothing opens there, returns the script as it was."""
    keys = keys_to(script, script.index("hi")) + STEP_IN
    if edit("a.sh", script, keys + TEXT_START + "@") == "@" + script:
        return script
    return edit("a.sh", script, keys + paste(typed) + ENTER + ESCAPE)


def check_nothing_runs(seed):
    rng = random.Random(seed)
    operators = rng.choice([DEFAULTS, DEFAULTS + PATTERNS, DEFAULTS + BASH_ONLY])
    settings = [': "@"', ': "@"', ": @", 'f() { : "@"; }']
    first, last = (any_line(rng, operators, WHOLE + LOOSE * 2, settings) for _ in range(2))
    before = rng.choice(
        [
            first + rng.choice(STRINGS) + "\n" + rng.choice(["", first, last]),
            first + rng.choice([first, last]) + rng.choice(STRINGS) + "\n",
            first.replace('}"', '} hi"', 1) if '}"' in first else first + STRINGS[0],
        ]
    )
    shells = [[shell] for shell in SHELLS] + [["bash", "--posix"]] * ("bash" in SHELLS)
    if re.search(r"\$\{A[/^,[]", before):
        shells = [shell for shell in shells if "bash" in shell]

    shells = [shell for shell in shells if not run_shell(before, *shell, "-n").stderr]
    for typed in TYPED if shells else []:
        after = typed_in(before, typed)
        if after == before:
            continue
        for shell in shells:
            run_shell(after, *shell)
            assert not Path("ran").exists(), (seed, shell, before, after)


def check_later_strings_open(seed):
    rng = random.Random(seed)
    first = rng.choice(
        [
            any_line(rng, PATTERNS + BASH_ONLY, WHOLE, [': "@"', 'f() { : "$(: "a @")"; }']),
            any_line(rng, BASH_ONLY, WHOLE + ["$'\\''"], [': "@"', ": @"]),
            any_line(rng, DEFAULTS + PATTERNS, WHOLE, [": @", ': "$(: @)"']),
            any_line(rng, DEFAULTS, ["a", "'a'", '"\'"', "'$B'"], [': "@"']),
        ]
    )
    first = first[:-1] + rng.choice(["\n", "; "])
    line, typed = rng.choice(STRINGS) + "\n", rng.choice(TYPED)
    assert typed_in(first + line, typed) == first + typed_in(line, typed) != first + line, first


if __name__ == "__main__":
    check_each(check_nothing_runs, range(600))
    check_each(check_later_strings_open, range(300))
