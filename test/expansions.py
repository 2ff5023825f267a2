#!/usr/bin/env python3
"""Types into a string that comes after generated ${…} expansions with quotes in them, in the built
program. No real shell may then run what was typed. And if the shells agree about the expansions,
the edit has to be just what it is without them."""
import os
import random
import re
import subprocess
import tempfile
from concurrent.futures import ProcessPoolExecutor
from pathlib import Path

from driver import ESCAPE, SHELLS, STEP_IN, edit, keys_to, paste

DEFAULTS, PATTERNS, BASH_ONLY = [":-", "-", ":+"], ["#", "%%"], ["//", "/#", "^^", "[0]/"]
# Every shell ends these where they end, in a pattern or outside double quotes.
WHOLE = ["a", " #", "<<a", "'a'", "'\"'", "'\\\"'", "'}'", "'\\'", "'${'", "'$('", "'`'", "\\'"]
WHOLE += ['"a"', '"\'"', '"}"', '\\"', "$(: '\"')", "${B#'\"'}"]
LOOSE = ["'", "'", "it's", '"', "}", "$'\\''", "$'\\'", "${B:-'}", "'\n'"]
STRINGS = ['echo "hi"', "echo 'hi'", "echo \"say 'hi'\"", "echo 'say \"hi\"'", "echo \"a\" 'hi' \"b\""]
TYPED = ["$(touch ran)", "`touch ran`", "'; touch ran; '", '$(touch ran)}" #', "\ntouch ran #"]


def any_line(rng, operators, pieces, settings):
    word = "".join(rng.choices(pieces, k=rng.randrange(1, 4)))
    return rng.choice(settings).replace("@", "${A" + rng.choice(operators) + word + "}") + "\n"


def typed_in(script, typed):
    """Types at hi, and takes any offer. If nothing opens there, returns the script as it was."""
    keys = keys_to(script, script.index("hi")) + STEP_IN
    if edit("a.sh", script, keys + "\x1b[1;5H@") == "@" + script:
        return script
    return edit("a.sh", script, keys + paste(typed) + "\r" + ESCAPE)


def run(shell, script, *flags):
    Path("run.sh").write_text(script)
    command = [*shell, *flags, "run.sh"]
    return subprocess.run(command, stdin=subprocess.DEVNULL, capture_output=True, timeout=60)


def check_nothing_runs(seed):
    rng = random.Random(seed)
    operators = rng.choice([DEFAULTS, DEFAULTS + PATTERNS, DEFAULTS + BASH_ONLY])
    settings = [': "@"', ': "@"', ": @", 'f() { : "@"; }']
    first, last = (any_line(rng, operators, WHOLE + LOOSE * 2, settings) for _ in range(2))
    before = rng.choice(
        [
            first + rng.choice(STRINGS) + "\n" + rng.choice(["", first, last]),
            first + rng.choice([first, last]) + rng.choice(STRINGS) + "\n",
            first.replace('}"', '} hi"', 1) if '}"' in first else first + STRINGS[0],
        ]
    )
    shells = [[shell] for shell in SHELLS] + [["bash", "--posix"]] * ("bash" in SHELLS)
    if re.search(r"\$\{A[/^,[]", before):
        shells = [shell for shell in shells if "bash" in shell]

    shells = [shell for shell in shells if not run(shell, before, "-n").stderr]
    for typed in TYPED if shells else []:
        after = typed_in(before, typed)
        if after == before:
            continue
        for shell in shells:
            run(shell, after)
            assert not Path("ran").exists(), (seed, shell, before, after)


def check_later_strings_open(seed):
    rng = random.Random(seed)
    first = rng.choice(
        [
            any_line(rng, PATTERNS + BASH_ONLY, WHOLE, [': "@"', 'f() { : "$(: "a @")"; }']),
            any_line(rng, BASH_ONLY, WHOLE + ["$'\\''"], [': "@"', ": @"]),
            any_line(rng, DEFAULTS + PATTERNS, WHOLE, [": @", ': "$(: @)"']),
            any_line(rng, DEFAULTS, ["a", "'a'", '"\'"', "'$B'"], [': "@"']),
        ]
    )
    first = first[:-1] + rng.choice(["\n", "; "])
    line, typed = rng.choice(STRINGS) + "\n", rng.choice(TYPED)
    assert typed_in(first + line, typed) == first + typed_in(line, typed) != first + line, first


def in_own_folder():
    os.chdir(tempfile.mkdtemp(dir="."))


if __name__ == "__main__":
    with ProcessPoolExecutor(4, initializer=in_own_folder) as pool:
        list(pool.map(check_nothing_runs, range(600)))
        list(pool.map(check_later_strings_open, range(300)))
