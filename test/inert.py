#!/usr/bin/env python3
"""Edits at every caret of some strings in the built program, and has real decoders say whether the
edit was inert: either it's refused or waits, or they read just that change, in just one place.

In the samples, the carets between « and » are tried. All of those at a ^ have to take plain words,
so an editor that refused everything wouldn't pass. A sample's last item, if it's a number, is how
many YAML values have to be opened before its string."""
import json
import random
import re
import zlib

from driver import DELETE, DOWN, ENTER, ESCAPE, STEP_IN, TEXT_END, check_each, edit, keys_to, paste
from readers import has_yaml, printed, printed_by_all, yaml

PLAIN = "two words"
HOSTILE = [
    *[" ", "\t", "#", ":", " #a", ": a", "?", ", a", "]", "}", "\\", '"', "\x1b", "\x85", "*/"],
    *["\n", "\n  a", "\n\ta", "\nk: a", "\nE\n", "\\\n", "\necho ran #"],
    *["$NAME", "$(echo ran)", "`echo ran`", "; echo ran"],
    *["é", "1", "{NAME}", "(echo ran)"],
]


def script_that_prints_one(text):
    return printed_by_all(printed(text))


def run_key(text):
    """Runs the one value of a YAML file, or of the YAML that's in that value."""
    [(key, value)] = yaml.safe_load(text).items()
    if key == "list":
        [value] = value
    return run_key(value) if key == "nested" else printed_by_all(value)


def assigned_json(text):
    """Reads what follows the = in the one item of a YAML list, which may be in a block."""
    [item] = yaml.safe_load(text)
    if item.startswith("- "):
        return assigned_json(item)
    return [" ".join(strings_in(json.loads(item.split("=", 1)[1])))]


def strings_in(tree):
    if isinstance(tree, dict):
        return strings_in([*tree.items()])
    return [tree] if isinstance(tree, str) else [leaf for each in tree for leaf in strings_in(each)]


def docker_words(text, escape):
    """A model of how Docker itself reads quotes. An expansion gives a checksum of its spelling."""
    expansion = re.compile(r"\$(\{(\$\{.*?\}|.)*?\}|\d+|[-@*#?$!]|\w+)")
    words, quote, at = "", None, 0
    while at < len(text):
        char, following = text[at], text[at + 1 : at + 2]
        if quote != "'" and (found := expansion.match(text, at)):
            words += f"<{zlib.crc32(found[0].encode()):08x}>"
            at = found.end() - 1
        elif char == escape and (quote is None or quote == '"' and following in ('"', "$", escape)):
            words += following
            at += 1
        elif char in "'\"" and quote in (None, char):
            quote = None if quote else char
        else:
            words += "|" if char.isspace() and quote is None else char
        at += 1
    assert quote is None, text
    return words


def dockerfile(text):
    """A model of how Docker reads instructions, with the real json and shells for their text."""
    escape = "`" if re.match(r"(?i)(\s*# *syntax=.*\n)? *# *escape *= *`", text) else "\\"
    lines, values = iter(re.split(r"\r?\n", text)), []
    significant = (line for line in lines if line.strip() and not line.lstrip().startswith("#"))
    for line in significant:
        while line.rstrip(" \t").endswith(escape):
            line = line.rstrip(" \t")[:-1] + next(significant)
        if found := re.fullmatch(r"(?is) *(?:ONBUILD +)?(?:ENV|ARG|LABEL)\s+(.*)", line):
            values.append(docker_words(found[1], escape))
            continue
        found = re.fullmatch(r"(?is)(?:HEALTHCHECK .*?)?(?:RUN|CMD) +(?:--\S+ +)*(.*)", line)
        assert found, line
        command = found[1]
        if here := re.search(r"<<'?(\w+)'?$", command):
            body = "".join(each + "\n" for each in iter(lines.__next__, here[1]))
            command = body if here.start() == 0 else f"{command}\n{body}{here[1]}\n"
        try:
            values.append("|".join(json.loads(command)))
        except json.JSONDecodeError:
            values.append(printed(command))
    return ["|".join(values)]


def jsonc(text):
    return json.loads(re.sub(r'("(?:\\.|[^"\\])*")|//[^\n]*|/\*.*?\*/', r"\1", text, flags=re.S))


def differs_by(shorter, longer, text):
    return any(shorter[:at] + text + shorter[at:] == longer for at in range(len(shorter) + 1))


def check(sample):
    name, marked, decode, values = (*sample, 0)[:4]
    rng = random.Random(marked)
    before = marked.translate(dict.fromkeys(map(ord, "«^»")))
    read_before = decode(before)

    def caret_of(index):
        return index - sum(char in "«^»" for char in marked[:index])

    required = [caret_of(index) for index, char in enumerate(marked) if char == "^"]
    for caret in range(caret_of(marked.index("«")), caret_of(marked.index("»")) + 1):
        step_in = keys_to(before, caret) + STEP_IN * (values + 1)
        if edit(name, before, step_in + ESCAPE * values + TEXT_END + "@" + ESCAPE) == before + "@":
            assert caret not in required, f"the string wasn't opened: {marked!r}"
            continue

        for typed in [PLAIN, *(HOSTILE if caret in required else rng.sample(HOSTILE, 6))]:
            after = edit(name, before, step_in + paste(typed) + ESCAPE)
            if after == before:
                assert typed != PLAIN or caret not in required, f"refused: {marked!r}"
                continue
            for old, new in zip(read_before, decode(after)):
                is_comment = name.startswith("comment")
                assert old == new if is_comment else differs_by(old, new, typed), (after, new)

        after = edit(name, before, step_in + DELETE + ESCAPE)
        for old, new in zip(read_before, decode(after)):
            assert new == old or any(differs_by(new, old, char) for char in old), (after, new)


def check_docker_offers():
    """Takes each offer for an apostrophe in single quotes that hold what double quotes act on."""
    for before in ["ENV A='hi `a` $B ${C} $(d) \\ \"'", "LABEL a=$B'hi'$C", "ARG A=$'hi\\'"]:
        for offer in ["", DOWN]:
            keys = keys_to(before, before.index("hi")) + STEP_IN + "'`$E" + offer + ENTER
            after = edit("Dockerfile", before, keys)
            assert dockerfile(after) == [dockerfile(before)[0].replace("hi", "'`$Ehi")], after


SHELL_SAMPLES = [
    ("comment.sh", 'echo a # echo "«b^»"\necho c\n', printed_by_all),
    ("comment.sh", "# it«'s ok»\necho 'a'\n", printed_by_all),
    ("comment", "# echo '«b^»'\necho c\n", printed_by_all),
    ("a.sh", "cat <<'E'\nprintf %s '«a^\nEa\nb»'\nE\n", script_that_prints_one),
    ("a.sh", "cat <<-'E'\n\tprintf %s \"«a^\n\tb^\n\t\tEa\n»\"\n\tE\n", script_that_prints_one),
    *[
        ("a.sh", f'printf %s "«^<{expansion}>^»"\n', printed_by_all)
        for expansion in [
            "$(case a in b) echo b;; a) echo c;; esac)",
            "$(if :; then case a in (a) case b in b) echo c; esac\nesac; fi)",
            "$(echo case 'a)' \\)) $(: # it's)\n) $((1 + (2)))",
            "${NAME#'}'} ${NAME:-${B:-c}} ${NAME%'a'}",
            "`echo ')'` $(cat <<E\n  E\n)\nE\n)",
        ]
    ],
    ("a.sh", "cat <<E\n  E\n'«a'\n\tE\n'b'\nE \n'c'\nE\nprintf %s 'd^»'\n", printed_by_all),
    ("a.sh", "cat <<-E\n\t E\n'«a'\n\tE\nprintf %s 'b^»'\n", printed_by_all),
    ("a.sh", "echo a \\\n# it's\nprintf %s '«b^»'\n", printed_by_all),
]
JSON_SAMPLES = [
    ("a.jsonc", '[/* 5" */"«a^»"]', jsonc),
    ("comment.jsonc", '[/* "«a^*b/»" */ "c"]', jsonc),
    ("comment.jsonc", '["a"// "«b^»"\n]', jsonc),
]
DOCKER_SAMPLES = [
    ("Dockerfile", 'CMD ["sh", "-c", \\\n  # it\'s\n  "«a^»" \\\n]\n', dockerfile),
    ("Dockerfile", 'HEALTHCHECK --retries=2 \\\r\n  CMD [ \\\r\n  "«a^»" ]\r\n', dockerfile),
    ("Dockerfile.dev", 'run --network=none printf %s Version: "«a^»"\n', dockerfile),
    ("a.Dockerfile", 'RUN [ "a" ] && printf %s, "«a^»",\nRUN echo "b"\n', dockerfile),
    ("Containerfile", "RUN printf %s '«a^ \\\n\n  # why\n  ^b\\ \nc»'\n", dockerfile),
    ("Dockerfile", "RUN echo \"<<E\" \\\n# it's\n && printf %s \"«a^ \\\n  ^b»\"\nRUN <<E\n:\nE\n", dockerfile),
    ("Dockerfile", "RUN <<E\nprintf %s k: \"«a^\nEa\nb»\"\nE\n", dockerfile),
    ("Dockerfile", "RUN cat <<E\nit's \"«a\" 'b»'\nE\nRUN echo `echo 'c'`\n", dockerfile),
    ("Dockerfile", "RUN cat <<E\nit's\nE\nRUN printf %s `echo '«a'` 'b^»'\n", dockerfile),
    ("Dockerfile", 'LABEL a="«^`^b $(^c) $^[ \\^` \\^d \\\\^ \\$^ \\"^»"\n', dockerfile),
    ("Dockerfile", 'ENV A="«^$B^ ${C:-`${D}}^ $12^ $é^ $$^ $^ e»"\n', dockerfile),
    ("Dockerfile", "onbuild arg\t\\\n # it's\n A=`#'«b^' #C=\"^d\" E=$'^f»'\n", dockerfile),
    ("Dockerfile", 'ENV\\\n A=<<E\nENV B="«c^»"\nENV E\nRUN env A="b" printenv A\n', dockerfile),
    ("Dockerfile", 'RUN env A="«b^»" printenv A\n', dockerfile),
    *[
        ("Dockerfile", f'{start}"«^{sign} \\{join}a^ {sign}\\{join}.a»"\n', dockerfile)
        for start in ["ENV A=", "RUN printf %s "]
        for sign, join in [("$NAME", "\r\n"), ("$", " \n"), ("$NAME", "\n# a\n"), ("$NAME", "\n")]
    ],
    ("Dockerfile", 'ENV A="«^a\\\\\nb»"\n', dockerfile),
    ("Dockerfile", 'ENV A="«^a $\\\r\n{C}»"\n', dockerfile),
    ("Dockerfile", '# escape=`\nENV A="«b" C=\'d»\'\n', dockerfile),
    ("Dockerfile", '# syntax=a\n #ESCAPE = `\r\nENV A=\\\nCMD [ `\n "«b^»"]\n', dockerfile),
    ("Dockerfile", '# escape=`\nENV A=`\nCMD ["«b»"]\n', dockerfile),
    ("Dockerfile", '# a\n# escape=`\nENV A="«b^»"\n', dockerfile),
    ("comment.Dockerfile", '# RUN echo "«a^»"\nRUN echo b\n', dockerfile),
]
YAML_SAMPLES = [
    ("a.yaml", 'run: printf %s "«a^:b c#d :e»"\n', run_key, 1),
    ("a.yaml", "run: printf %s '«a^ b\n  c^\n\n  d»' # why\n", run_key),
    ("a.yaml", 'list: [printf %s "«a^ b»"]\n', run_key, 1),
    ("a.yaml", 'run: |\n  printf %s "«a^\n  ^b^\n\n    ^c \\\n  d»"\n', run_key, 1),
    ("a.yaml", "run: |2\r\n   printf %s '«a^\r\n\r\n   b^»' #\r\n", run_key, 1),
    ("a.yaml", "run: >-\n  printf %s '«a^\n  ^b c^\n  d\n\n   e»'\n", run_key),
    ("a.yaml", "run: |\n  sh <<'E'\n  printf %s '«a^\n  Ea\n  b»'\n  E\n", run_key, 1),
    ("a.yaml", 'nested: |\n  run: printf %s "«a^ b»"\n', run_key, 2),
    *[
        ("a.yaml", f"run: |\n  {first}\n  cat <<E\n  b '«a'\n  E\n  printf %s k: \"c^»\"\n", run_key, 1)
        for first in [
            *["[ -f b ] || :", '[ "$NAME" = Ada ]', "[ ! -d b ]", '"${B:-true}" c', "{ :; }"],
            *["echo === Go ===", '[ "a" = "$NAME" ]', "[ 'b' ] && :", ': "${B:=1}"', 'B="c: d"'],
        ]
    ],
    ("a.yaml", '- CFG={"«^a":"^b=$c \\u00e9\\n^»"}\n', assigned_json, 1),
    ("a.yaml", '- --list=["«it\'s^", {"`^":["$(^»"]}] # why\n', assigned_json, 1),
    ("a.yaml", '- a.b={"a":"\\"",\n  "b":"«^c»"}\n', assigned_json),
    ("a.yaml", '- |\n  - CFG=["«^a»"]\n', assigned_json, 2),
    ("a.yaml", 'run: printf %s A={"«a^»"}\n', run_key, 1),
    ("a.yaml", 'run: A=b={"«a^»"} printenv A\n', run_key, 1),
    ("comment.yaml", '# run: echo "«a^»"\nrun: echo b\n', run_key),
]

if __name__ == "__main__":
    check_docker_offers()
    yaml_samples = YAML_SAMPLES if has_yaml() else []
    check_each(check, SHELL_SAMPLES + JSON_SAMPLES + DOCKER_SAMPLES + yaml_samples)
