# Reviews

## 2027-01-08, at da8011b
I typed into the built program on a terminal, and had PyYAML, libyaml, sh and bash read what it saved. I didn't run Docker or Compose.

These showed no bug:
- About 4,500 edits, with and without Ctrl-U, in generated YAML with nesting, anchors, tags, comments, several documents and CR LF.
- 12,000 sessions of random keys in malformed, nested files of six kinds. None panicked, and undoing everything always gave the file back.
- Saving a file that's cut short, deleted, read-only, another user's or behind a link, and pasting control characters or with a pause in the middle.
- Ctrl-U on a 12 MB value, a 4 MB block made into a JSON string, and a 4 MB list on one line. Each took under 4 s.

### Bugs, worst first
Below, `‸` is the caret, `⍽` is a no-break space (U+00A0), and each line ends in LF. None of these gave a warning.

**1. A no-break or ideographic space in a YAML value is taken for a blank, and an edit loses text or breaks the file.** YAML's only blanks are space and tab, so each of these is one plain value. Rules 1 and 11 say that YAML reads it as its pane shows. U+3000 did the same where I tried it, in the first and last rows.

| a.yml | Keys | Right answer | What it did |
|-|-|-|-|
| `title: ‸Build⍽#12 failed` | Ctrl-O, `CI: `, Enter | `title: 'CI: Build⍽#12 failed'` | Saved `title: 'CI: Build⍽'#12 failed`, which loads without `#12 failed` |
| `title: Note:⍽"‸hi"` | Ctrl-O, `a #1 ` | The edit waits for quotes around the whole value | Opened a JSON string, and saved a value that loads as `Note:⍽"a` |
| `title: Note:⍽‸hi` | Ctrl-O, `a: `, Enter | `title: 'Note:⍽a: hi'` | Saved `title: Note:⍽'a: hi'`, which doesn't load |
| `title: Note:⍽"‸hi"` | Ctrl-O, Ctrl-U | No change, as it's a plain value | Removed the two quotes, which were part of the value |

The other way round, Ctrl-U refuses `"Note:⍽hi"`, and typing `⍽` after the colon of the plain value `Note:hi` is refused with no offer. Both texts can be plain.

**2. A script in a YAML block that starts with `: "${A:=1}"` is read as YAML.** That's the shell's usual way to give a variable a default, so the block is a command.

    run: |
      : "${A:=1}"
      echo "‸hi"

- Press Ctrl-O three times, type `a: ` and press Enter at the offer. The shell's quotes can hold that text, so there should be no offer, and the line should be `echo "a: hi"`. It was saved as `'echo "a: hi"'`, and sh says `echo "a: hi": not found`. Pane 2 was a YAML plain value, which Ctrl-T can't reread.
- With the caret inside `${A:=1}`, two Ctrl-Os open a JSON string. Ctrl-U then takes off the shell's quotes, which the ticket rules out. Typing `$(touch ran)` in its default value is saved bare, and sh runs it. Rule 7 says that this is refused.

**3. In a script that starts with `echo === Go ===`, what's typed in an unquoted here-document or backticks is run.** The script doesn't begin as JSON, YAML or TOML does, so NOTES.md says that it's a command, and that such strings don't open. With `echo Go` as its first line, they don't.

    run: |
      echo === Go ===
      cat <<EOF
      {"name": "‸hi"}
      EOF

Press Ctrl-O twice, and type `$(touch ran)`. The string opened, and sh made the file `ran` when it ran the saved script. The same happened with `` echo `echo "‸hi"` `` in place of the here-document, where the pane said "shell double quotes".

**4. Valid JSON inside a string is spoiled if a colon has a space before it and none after.** a.json is `{"c": "{\"a\" :\"‸hi\"}"}`. Press Ctrl-O twice, and type `$`. Pane 1 should be `{"a" :"$hi"}`, since the string is a whole value. It was taken for the shell's, and pane 1 became `{"a" :"\$hi"}`, which isn't JSON.

**5. After a block whose key is an alias, the next value is taken for part of the block.** Press Ctrl-O and type `$` in this a.yml, which PyYAML and libyaml both load:

    a: &n name
    m:
      *n: |
        one
      b: "‸hi"

The last line should be `b: "$hi"`. It was saved as `b: "\$hi"`, and neither loads the file.

**6. A here-document isn't noticed if its quoted delimiter has a space.** a.sh has the lines `cat <<'END OF JSON'`, `{"a": "‸hi"}` and `END OF JSON`. Press Ctrl-O, and type `$`. The script should print `{"a": "$hi"}`. It printed `{"a": "\$hi"}`.

**7. A shell comment right after `)` isn't noticed, so its apostrophe opens a string.** a.sh has the lines `case a in a)# don't` and `echo "‸hi" 'x';; esac`. Press Ctrl-O, and type `$(touch ran)`. The pane should be the double quotes around `hi`, and the `$` escaped. It was single quotes from `don't` to `'x`, the text was saved bare, and sh ran it.

### For the owner to decide
README.md, NOTES.md or an earlier closing note names most of these. I saw each, and each could hurt a user.
- **A script with neither `#!` nor a name such as .sh can run what she types.** In a file named `run`, `$(touch ran)` was live when typed into `` echo `echo "‸hi"` ``, into a string in an unquoted here-document, and into `echo Version: "‸hi"`. So it was in the here-document of a YAML block that starts with `[ "a" = "$A" ]`.
- **Prose that starts with a word and a colon is read as YAML.** In a block whose text is `Note: hi`, a second Ctrl-O opens `hi`, and accepting an offer there puts quotes into the prose.
- **The wrong guesses in README.md spoil the inner text.** An apostrophe in a block's TOML `a = ['‸hi']` gives `['''hi']`, and a `$` in `run --config={"a":"‸hi"}` gives `"\$hi"`.
- **A typed `$HOME` is saved bare** in a YAML value, where Compose would fill it in, and in `COPY ["a", "/‸hi"]`, where I believe Docker would. A backtick in `WORKDIR "/‸hi"` gains a backslash that Docker may keep.
- **Ctrl-U takes the quotes off `"0X1F"` and `"2027-1-8"`.** That follows NOTES.md, and PyYAML reads both as strings. From memory, Go's YAML reader, which Compose and Kubernetes use, reads the first as a number and may read the second as a date.
- **Saving.** A hard link keeps the old text, and a set-user-ID bit is dropped. A file of mode 600 that's deleted while open comes back as 644. A closed terminal loses unsaved changes.
- **Ctrl-J is ignored without a word,** so text that a terminal sends with LF, and not as a paste, loses its line breaks.
- **Pasting slows sharply past 16 MiB.** 16 MB took 3 s, 17 MB took 12 s, and I stopped 20 MB after two minutes. Four keys and a save at the end of 20,000 lines of `x=$((1<<n))` took 10 s.

## 2027-01-08, second review, at 12931d2
The code is as it was for the review above, so I didn't try its bugs again. I typed into the built program, read its screen in tmux, and had dash, bash, jq, PyYAML, libyaml and Python's json and tomllib read what it saved. I didn't run Docker or Compose, and tried a Dockerfile only for speed.

These showed no bug:
- 5,000 pastes through two to five random layers of JSON, TOML, YAML and shell. In 491 of them I accepted an offer, and then undid and redid it.
- 673 real shell scripts, each with a string added at its end and at places along the way. The editor always found that string.
- Terminals from 1×1 to 1000×500, wide and invisible characters, and file names that are 255 bytes long, aren't UTF-8 or have an escape sequence.
- Two editors saving at once, a kill during a save, a write that fails partway, a dangling link, a FIFO, and a file with an ACL.
- An offer on a 1 MB string, 18 open layers, 200,000 expansions in one string, 30,000 here-documents, and a `RUN` of 20,000 lines. None took more than about 3 s.

### Bugs, worst first
They're numbered on from those above. `‸` is the caret, and each line ends in LF. None of these gave a warning.

**8. YAML inside a block isn't read as YAML if its first key is in double quotes, and an edit loses text.** NOTES.md says that contents that begin as YAML does are read as YAML, and some generators quote every key. This is a.yml:

    r: |
      "name": "up"
      "run": echo "‸hi"

- Press Ctrl-O twice, and type `a #1 `. Pane 2 should be the plain value `echo "hi"`, and the edit should wait for quotes, as it does when the first key is `name`. Pane 2 was the shell's double quotes, and the line was saved as `"run": echo "a #1 hi"`, whose value loads as `echo "a`.
- Enter in a string in one of the inner YAML's `|` blocks is saved without that block's indentation, and the inner YAML doesn't load.
- Ctrl-U on `"up"` should take its quotes off. On such a value it said "This string isn't read as a YAML value."
- Inner YAML that starts with `%YAML 1.1`, or is `a : "‸hi"`, is missed too. A `$` typed in a value's double quotes is saved as `\$`, which doesn't load.

**9. A here-document is misplaced if its command has a string of several lines, and what's typed can be run.** The shell starts the body after the line on which the string closes. This is a.sh:

    cat <<'EOF' | jq '
      .a'
    {"a": "‸hi"}
    EOF

Press Ctrl-O, and type `$`. The third line should be `{"a": "$hi"}`, as it is when `'.a'` is on one line. It was saved as `{"a": "\$hi"}`, which jq rejects.

The command's own string is misread too. With the lines `cat <<'EOF' | sh -c "`, `  cat; echo '‸hi'"`, `one` and `EOF`, press Ctrl-O and type `$(touch ran)`. Pane 1 should be the double quotes, and the `$` escaped. It was the single quotes around `hi`, and the `$` was saved bare, for the outer shell to run. Both dash and bash made the file `ran`.

**10. After bash's `"${1//'"'/'\"'}"`, quotes are paired wrongly, and what's typed is run.** That expansion is a way to escape a text for JSON. This is a.sh:

    esc() { echo "${1//'"'/'\"'}"; }
    echo "say '‸hi'"

Press Ctrl-O, and type `$(touch ran)`. Pane 1 should be the double quotes around `say 'hi'`, and the `$` escaped, by rule 7. It was the single quotes around `hi`, the text was saved bare, and bash ran it.

**11. A JSON value that's followed by a `//` comment gets the shell's escapes.** The lines of .eslintrc are `{`, `  "a": "‸hi" // note` and `}`. Press Ctrl-O, and type `$`. The string is a whole value, so it should become `"$hi"`, as it does with a comma before the comment. It became `"\$hi"`, which isn't JSON. The same happened with those lines in a YAML block, and with a block's TOML `a = "‸hi"` when the blank before the `=` is a tab.

**12. A here-document isn't noticed if no line is just its delimiter, and what's typed is run.** a.sh has the lines `a=$(cat <<EOF`, `say '‸hi'` and `EOF)`, which bash accepts with a warning. Press Ctrl-O. NOTES.md says that a string in an unquoted here-document doesn't open. It opened as single quotes, and bash ran a `$(touch ran)` typed there. So did dash when the file was just `cat <<EOF` and `say '‸hi'`.

**13. The ` #` in `${1%% #*}` is taken for a comment, so backticks later on its line aren't noticed.** a.sh is ``a=${1%% #*}; b=`echo "‸hi"` ``. Press Ctrl-O. The string is in backticks, so it shouldn't open. It opened as the shell's double quotes, and dash and bash ran a `$(touch ran)` typed there.

**14. A YAML key can grow past YAML's limit of 1,024 characters.** a.yml is `"‸hi": 1`. Press Ctrl-O, and paste 1,030 letters. By rule 1 the file should still load, or the edit be refused. It was saved, and neither PyYAML nor libyaml loads it.

### For the owner to decide
I saw each of these, and an owner could have wanted it, but each could hurt a user.
- **Alt with a key is Esc and then that key,** so it steps out and edits the escapes themselves. In a.json's `"x\n‸hi"`, Ctrl-O and Alt-Backspace give `"x\hi"`, which isn't JSON. Alt-B steps out and types a `b`.
- **JSON that's split around a shell variable isn't read as JSON.** In `curl -d '{"a": '"$A"', "b": "‸hi"}'`, two Ctrl-Os open the shell's double quotes, and a `$` gives `"\$hi"`.
- **A Dockerfile in a block is read as a command.** Under Compose's `dockerfile_inline: |`, a `$` typed in `CMD ["echo", "‸hi"]` gives `"\$hi"`, so the list is no longer JSON.
- **YAML in a block is read as a command if its first key has a space.** A `$` typed in `log level: "‸hi"` gives `"\$hi"`, which doesn't load.
- **Many unclosed `"${` make a file of no known kind slow.** At the end of an a.js whose lines are `x = "${" + a;`, a few keys and a save took 2 s for 2,000 lines and 12 s for 5,000. I stopped 20,000 after a minute.
