# Reviews

## 2027-01-08, at da8011b
I typed into the built program on a terminal, and had PyYAML, libyaml, sh and bash read what it saved. I didn't run Docker or Compose.

These showed no bug:
- About 4,500 edits, with and without Ctrl-U, in generated YAML with nesting, anchors, tags, comments, several documents and CR LF.
- 12,000 sessions of random keys in malformed, nested files of six kinds. None panicked, and undoing everything always gave the file back.
- Saving a file that's cut short, deleted, read-only, another user's or behind a link, and pasting control characters or with a pause in the middle.
- Ctrl-U on a 12 MB value, a 4 MB block made into a JSON string, and a 4 MB list on one line. Each took under 4 s.

### Bugs, worst first
Below, `‸` is the caret, and each line ends in LF. None of these gave a warning. Those that have since been mended are left out, and the rest keep their numbers.

**4. Valid JSON inside a string is spoiled if a colon has a space before it and none after.** a.json is `{"c": "{\"a\" :\"‸hi\"}"}`. Press Ctrl-O twice, and type `$`. Pane 1 should be `{"a" :"$hi"}`, since the string is a whole value. It was taken for the shell's, and pane 1 became `{"a" :"\$hi"}`, which isn't JSON.

**5. After a block whose key is an alias, the next value is taken for part of the block.** Press Ctrl-O and type `$` in this a.yml, which PyYAML and libyaml both load:

    a: &n name
    m:
      *n: |
        one
      b: "‸hi"

The last line should be `b: "$hi"`. It was saved as `b: "\$hi"`, and neither loads the file.

**6. A here-document isn't noticed if its quoted delimiter has a space.** a.sh has the lines `cat <<'END OF JSON'`, `{"a": "‸hi"}` and `END OF JSON`. Press Ctrl-O, and type `$`. The script should print `{"a": "$hi"}`. It printed `{"a": "\$hi"}`.

**7. A shell comment right after `)` isn't noticed, so its apostrophe opens a string.** a.sh has the lines `case a in a)# don't` and `echo "‸hi" 'x';; esac`. Press Ctrl-O, and type `$(touch ran)`. The pane should be the double quotes around `hi`, and the `$` escaped. It was single quotes from `don't` to `'x`, the text was saved bare, and sh ran it.

### For the owner to decide
README.md, NOTES.md or an earlier closing note names most of these. I saw each, and each could hurt a user.
- **A script with neither `#!` nor a name such as .sh can run what she types.** In a file named `run`, `$(touch ran)` was live when typed into `` echo `echo "‸hi"` ``, into a string in an unquoted here-document, and into `echo Version: "‸hi"`.
- **Prose that starts with a word and a colon is read as YAML.** In a block whose text is `Note: hi`, a second Ctrl-O opens `hi`, and accepting an offer there puts quotes into the prose.
- **The wrong guesses in README.md spoil the inner text.** An apostrophe in a block's TOML `a = ['‸hi']` gives `['''hi']`, and a `$` in `run --config={"a":"‸hi"}` gives `"\$hi"`.
- **A typed `$HOME` is saved bare** in a YAML value, where Compose would fill it in, and in `COPY ["a", "/‸hi"]`, where I believe Docker would. A backtick in `WORKDIR "/‸hi"` gains a backslash that Docker may keep.
- **Ctrl-U takes the quotes off `"0X1F"` and `"2027-1-8"`.** That follows NOTES.md, and PyYAML reads both as strings. From memory, Go's YAML reader, which Compose and Kubernetes use, reads the first as a number and may read the second as a date.
- **Saving.** A hard link keeps the old text, and a set-user-ID bit is dropped. A file of mode 600 that's deleted while open comes back as 644. A closed terminal loses unsaved changes.
- **Ctrl-J is ignored without a word,** so text that a terminal sends with LF, and not as a paste, loses its line breaks.
- **Pasting slows sharply past 16 MiB.** 16 MB took 3 s, 17 MB took 12 s, and I stopped 20 MB after two minutes. Four keys and a save at the end of 20,000 lines of `x=$((1<<n))` took 10 s.

## 2027-01-08, second review, at 12931d2
The code is as it was for the review above, so I didn't try its bugs again. I typed into the built program, read its screen in tmux, and had dash, bash, jq, PyYAML, libyaml and Python's json and tomllib read what it saved. I didn't run Docker or Compose, and tried a Dockerfile only for speed.

These showed no bug:
- 5,000 pastes through two to five random layers of JSON, TOML, YAML and shell. In 491 of them I accepted an offer, and then undid and redid it.
- 673 real shell scripts, each with a string added at its end and at places along the way. The editor always found that string.
- Terminals from 1×1 to 1000×500, wide and invisible characters, and file names that are 255 bytes long, aren't UTF-8 or have an escape sequence.
- Two editors saving at once, a kill during a save, a write that fails partway, a dangling link, a FIFO, and a file with an ACL.
- An offer on a 1 MB string, 18 open layers, 200,000 expansions in one string, 30,000 here-documents, and a `RUN` of 20,000 lines. None took more than about 3 s.

### Bugs, worst first
They're numbered on from those above. `‸` is the caret, and each line ends in LF. None of these gave a warning.

**8. YAML inside a block isn't read as YAML if it starts with `%YAML 1.1`, or is `a : "‸hi"`.** A `$` typed in a value's double quotes is saved as `\$`, which doesn't load.

**9. A here-document is misplaced if its command has a string of several lines, and what's typed can be run.** The shell starts the body after the line on which the string closes. This is a.sh:

    cat <<'EOF' | jq '
      .a'
    {"a": "‸hi"}
    EOF

Press Ctrl-O, and type `$`. The third line should be `{"a": "$hi"}`, as it is when `'.a'` is on one line. It was saved as `{"a": "\$hi"}`, which jq rejects.

The command's own string is misread too. With the lines `cat <<'EOF' | sh -c "`, `  cat; echo '‸hi'"`, `one` and `EOF`, press Ctrl-O and type `$(touch ran)`. Pane 1 should be the double quotes, and the `$` escaped. It was the single quotes around `hi`, and the `$` was saved bare, for the outer shell to run. Both dash and bash made the file `ran`.

**11. A JSON value that's followed by a `//` comment gets the shell's escapes.** The lines of .eslintrc are `{`, `  "a": "‸hi" // note` and `}`. Press Ctrl-O, and type `$`. The string is a whole value, so it should become `"$hi"`, as it does with a comma before the comment. It became `"\$hi"`, which isn't JSON. The same happened with those lines in a YAML block, and with a block's TOML `a = "‸hi"` when the blank before the `=` is a tab.

**12. A here-document isn't noticed if no line is just its delimiter, and what's typed is run.** a.sh has the lines `a=$(cat <<EOF`, `say '‸hi'` and `EOF)`, which bash accepts with a warning. Press Ctrl-O. NOTES.md says that a string in an unquoted here-document doesn't open. It opened as single quotes, and bash ran a `$(touch ran)` typed there. So did dash when the file was just `cat <<EOF` and `say '‸hi'`.

**14. A YAML key can grow past YAML's limit of 1,024 characters.** a.yml is `"‸hi": 1`. Press Ctrl-O, and paste 1,030 letters. By rule 1 the file should still load, or the edit be refused. It was saved, and neither PyYAML nor libyaml loads it.

### For the owner to decide
I saw each of these, and an owner could have wanted it, but each could hurt a user.
- **JSON that's split around a shell variable isn't read as JSON.** In `curl -d '{"a": '"$A"', "b": "‸hi"}'`, two Ctrl-Os open the shell's double quotes, and a `$` gives `"\$hi"`.
- **A Dockerfile in a block is read as a command.** Under Compose's `dockerfile_inline: |`, a `$` typed in `CMD ["echo", "‸hi"]` gives `"\$hi"`, so the list is no longer JSON.
- **YAML in a block is read as a command if its first key has a space.** A `$` typed in `log level: "‸hi"` gives `"\$hi"`, which doesn't load.
- **Many unclosed `"${` make a file of no known kind slow.** At the end of an a.js whose lines are `x = "${" + a;`, a few keys and a save took 2 s for 2,000 lines and 12 s for 5,000. I stopped 20,000 after a minute.
