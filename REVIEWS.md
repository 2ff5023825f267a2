# Reviews

## 2027-01-08, at da8011b
I typed into the built program on a terminal, and had PyYAML, libyaml, sh and bash read what it saved. I didn't run Docker or Compose.

These showed no bug:
- About 4,500 edits, with and without Ctrl-U, in generated YAML with nesting, anchors, tags, comments, several documents and CR LF.
- 12,000 sessions of random keys in malformed, nested files of six kinds. None panicked, and undoing everything always gave the file back.
- Saving a file that's cut short, deleted, read-only, another user's or behind a link, and pasting control characters or with a pause in the middle.
- Ctrl-U on a 12 MB value, a 4 MB block made into a JSON string, and a 4 MB list on one line. Each took under 4 s.

### Bugs, worst first
Below, `‸` is the caret, `⍽` is a no-break space (U+00A0), and each line ends in LF. None of these gave a warning.

**1. A no-break or ideographic space in a YAML value is taken for a blank, and an edit loses text or breaks the file.** YAML's only blanks are space and tab, so each of these is one plain value. Rules 1 and 11 say that YAML reads it as its pane shows. U+3000 did the same where I tried it, in the first and last rows.

| a.yml | Keys | Right answer | What it did |
|-|-|-|-|
| `title: ‸Build⍽#12 failed` | Ctrl-O, `CI: `, Enter | `title: 'CI: Build⍽#12 failed'` | Saved `title: 'CI: Build⍽'#12 failed`, which loads without `#12 failed` |
| `title: Note:⍽"‸hi"` | Ctrl-O, `a #1 ` | The edit waits for quotes around the whole value | Opened a JSON string, and saved a value that loads as `Note:⍽"a` |
| `title: Note:⍽‸hi` | Ctrl-O, `a: `, Enter | `title: 'Note:⍽a: hi'` | Saved `title: Note:⍽'a: hi'`, which doesn't load |
| `title: Note:⍽"‸hi"` | Ctrl-O, Ctrl-U | No change, as it's a plain value | Removed the two quotes, which were part of the value |

The other way round, Ctrl-U refuses `"Note:⍽hi"`, and typing `⍽` after the colon of the plain value `Note:hi` is refused with no offer. Both texts can be plain.

**2. A script in a YAML block that starts with `: "${A:=1}"` is read as YAML.** That's the shell's usual way to give a variable a default, so the block is a command.

    run: |
      : "${A:=1}"
      echo "‸hi"

- Press Ctrl-O three times, type `a: ` and press Enter at the offer. The shell's quotes can hold that text, so there should be no offer, and the line should be `echo "a: hi"`. It was saved as `'echo "a: hi"'`, and sh says `echo "a: hi": not found`. Pane 2 was a YAML plain value, which Ctrl-T can't reread.
- With the caret inside `${A:=1}`, two Ctrl-Os open a JSON string. Ctrl-U then takes off the shell's quotes, which the ticket rules out. Typing `$(touch ran)` in its default value is saved bare, and sh runs it. Rule 7 says that this is refused.

**3. In a script that starts with `echo === Go ===`, what's typed in an unquoted here-document or backticks is run.** The script doesn't begin as JSON, YAML or TOML does, so NOTES.md says that it's a command, and that such strings don't open. With `echo Go` as its first line, they don't.

    run: |
      echo === Go ===
      cat <<EOF
      {"name": "‸hi"}
      EOF

Press Ctrl-O twice, and type `$(touch ran)`. The string opened, and sh made the file `ran` when it ran the saved script. The same happened with `` echo `echo "‸hi"` `` in place of the here-document, where the pane said "shell double quotes".

**4. Valid JSON inside a string is spoiled if a colon has a space before it and none after.** a.json is `{"c": "{\"a\" :\"‸hi\"}"}`. Press Ctrl-O twice, and type `$`. Pane 1 should be `{"a" :"$hi"}`, since the string is a whole value. It was taken for the shell's, and pane 1 became `{"a" :"\$hi"}`, which isn't JSON.

**5. After a block whose key is an alias, the next value is taken for part of the block.** Press Ctrl-O and type `$` in this a.yml, which PyYAML and libyaml both load:

    a: &n name
    m:
      *n: |
        one
      b: "‸hi"

The last line should be `b: "$hi"`. It was saved as `b: "\$hi"`, and neither loads the file.

**6. A here-document isn't noticed if its quoted delimiter has a space.** a.sh has the lines `cat <<'END OF JSON'`, `{"a": "‸hi"}` and `END OF JSON`. Press Ctrl-O, and type `$`. The script should print `{"a": "$hi"}`. It printed `{"a": "\$hi"}`.

**7. A shell comment right after `)` isn't noticed, so its apostrophe opens a string.** a.sh has the lines `case a in a)# don't` and `echo "‸hi" 'x';; esac`. Press Ctrl-O, and type `$(touch ran)`. The pane should be the double quotes around `hi`, and the `$` escaped. It was single quotes from `don't` to `'x`, the text was saved bare, and sh ran it.

### For the owner to decide
README.md, NOTES.md or an earlier closing note names most of these. I saw each, and each could hurt a user.
- **A script with neither `#!` nor a name such as .sh can run what she types.** In a file named `run`, `$(touch ran)` was live when typed into `` echo `echo "‸hi"` ``, into a string in an unquoted here-document, and into `echo Version: "‸hi"`. So it was in the here-document of a YAML block that starts with `[ "a" = "$A" ]`.
- **Prose that starts with a word and a colon is read as YAML.** In a block whose text is `Note: hi`, a second Ctrl-O opens `hi`, and accepting an offer there puts quotes into the prose.
- **The wrong guesses in README.md spoil the inner text.** An apostrophe in a block's TOML `a = ['‸hi']` gives `['''hi']`, and a `$` in `run --config={"a":"‸hi"}` gives `"\$hi"`.
- **A typed `$HOME` is saved bare** in a YAML value, where Compose would fill it in, and in `COPY ["a", "/‸hi"]`, where I believe Docker would. A backtick in `WORKDIR "/‸hi"` gains a backslash that Docker may keep.
- **Ctrl-U takes the quotes off `"0X1F"` and `"2027-1-8"`.** That follows NOTES.md, and PyYAML reads both as strings. From memory, Go's YAML reader, which Compose and Kubernetes use, reads the first as a number and may read the second as a date.
- **Saving.** A hard link keeps the old text, and a set-user-ID bit is dropped. A file of mode 600 that's deleted while open comes back as 644. A closed terminal loses unsaved changes.
- **Ctrl-J is ignored without a word,** so text that a terminal sends with LF, and not as a paste, loses its line breaks.
- **Pasting slows sharply past 16 MiB.** 16 MB took 3 s, 17 MB took 12 s, and I stopped 20 MB after two minutes. Four keys and a save at the end of 20,000 lines of `x=$((1<<n))` took 10 s.
