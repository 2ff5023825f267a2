# Notes

## Rules that must always hold
1. Decoding the saved file through the same layers gives exactly what I typed. So a .toml file that loaded before I edited inside a value's quotes still loads, and that value is exactly what its pane showed.
2. Whatever I didn't edit keeps its spelling, escapes included. Ctrl-U changes no text in the file outside its value and that value's quotes.
3. An edit that a style can't hold changes nothing while it waits, and no style changes unless I accept an offer or press Ctrl-U.
4. Every pane shows my caret at the same place in the text.
5. Nothing in my file is ever executed.
6. My file changes only when I save, and a read-only one only after I've said yes to that. A save never leaves half a file or silently replaces someone else's changes.
7. Inside the shell's or Docker's double quotes, nothing that I type or accept starts, alters or removes an expansion.
8. In text that counts as a command, no quotes inside an earlier `${…}` can make the shell run what I type in a string. That means sh or bash, whichever could read the script before the edit, within the limits in README.md.
9. After any edit inside a plain value or a block, and after Ctrl-U has made one, YAML reads that value as a string, exactly as its pane shows, whatever kinds of space are in it, and reads the rest of the file as before.
10. One Ctrl-Z after Ctrl-U gives back exactly the file that I had, escapes included.
11. My caret is never before the file's byte-order mark, and no edit moves or removes the mark.
12. Alt with a character or Backspace never changes my text or closes a pane.

## Other rules

### Guessing a style
- A string's style is guessed. In a .json or .jsonc file it's JSON, and in a shell script it's the shell's. In a .toml file, `"…"` is JSON and `'…'` is TOML's, wherever it stands. In a .yaml or .yml file, or contents that begin as YAML does, a quoted key or value is YAML's, and a value without quotes is a command, apart from any JSON after `NAME=`. In a file with Dockerfile or Containerfile in its name, a list of strings is JSON, the double quotes of `ENV`, `ARG` and `LABEL` are Docker's own, even after `ONBUILD`, and any other instruction is a command. In other files, a string that stands as a whole key or value is JSON or YAML, or TOML's if it's in single quotes after ` = `, and any other is the shell's. YAML's and Docker's rules for unquoted text aren't applied in those.
- If the first line of a string's contents is just one string, alone or as in `[ "a" ]`, it's JSON unless that string starts with `$`. `echo === Go ===`, `: "${A:=1}"`, `A="b: c"`, `[ 'a' ] && b` and `{ make; }` are commands.
- Outside a .toml file, `a = 'it''s'`, which can't be TOML, is YAML's. Nothing is taken for TOML in a block that begins as a command does, with a line such as `a='hi'`.
- Ctrl-T doesn't reread a .toml file's own strings, though it works in the strings inside them. It neither rereads nor picks a YAML plain value or block.
- To YAML and the shell, only space and tab are blanks. Any other kind of space, such as U+00A0 or U+3000, is ordinary text. U+0085, U+2028 and U+2029, which YAML 1.1 reads as line breaks, count as control characters.

### What opens
- Wherever text is read as YAML, Ctrl-O opens a plain value on one line or a `|` block before any string in it. A plain value leaves out its anchor, tag, comment and surrounding blanks, and also opens from just after its last character. A block opens from its header's `|` or comment, from its lines, and from its end if no other text is on that line. From the header or the indentation, the caret goes to the value's next character.
- A plain value isn't a string if YAML 1.1's types or 1.2's core schema match it, as they do `y`, `n`, `1e3`, `2027-01-08`, `=` and `<<`. `1.2.3` and `.` are strings, as PyYAML reads them, though a slip in 1.1's pattern for floats matches both.
- After `!!str`, any plain value or block is a string, so `8080` opens. After another of YAML's own tags, such as `!!int` or `!!binary`, neither opens. A program's own tag, such as `!Ref`, is treated as no tag.
- YAML inside a `>` block is read as YAML only to guess its strings' styles. Its plain values and `|` blocks aren't layers, since the lines will be folded.
- A plain value that isn't a string, a block with nothing but line breaks, one whose first text is a tab though its header has no digit, and either one with a control character or a mistake that YAML would reject, don't open, and the editor says why. Any strings in them open as they do in a `>` block.
- These can't be opened, and the editor says why: a string that's unclosed, an escape that JSON lacks (such as YAML's `\x41` or TOML's `\U0001F433`) or half of a surrogate pair, a YAML string that's folded over lines, YAML's or TOML's double quotes with a raw tab, anything between TOML's triple quotes, bash's `$'…'`, a string such as `"$(cat "a")"`, one whose expansions sh and bash would find in different places, such as `"${A:-it's} ${B:-it's}"`, and one inside the shell's backticks or an unquoted here-document, where what she types would be expanded. They can still be edited from outside. Backticks and here-documents are noticed only in a shell script or in text that counts as a command. The here-document of a bare `RUN` is a script, so its strings do open.
- If a Dockerfile's `# escape=` directive names the backtick, nothing opens outside its JSON lists, even in a comment. The directive counts only on the first line, or after `# syntax=` and `# check=` lines.

### Waiting edits and offers
| Style | Can't hold | Offered instead |
|-|-|-|
| JSON string, also used for YAML's and TOML's double quotes | | |
| YAML single quotes | Line breaks and control characters, apart from tab | JSON string |
| TOML single quotes | The same, or an apostrophe | JSON string |
| Shell single quotes | An apostrophe, or NUL | For an apostrophe, the shell's double quotes (Docker's in `ENV`, `ARG` and `LABEL`), or `'\''` |
| Shell double quotes | NUL | |
| Docker double quotes | NUL | |
| Shell single quotes with `'\''` | NUL | |
| YAML plain value, on one line | `: `, ` #`, a tab, a line break or other control character, a first or last space, a last colon, a first character that YAML acts on, `,[]{}?` between brackets, or a text that isn't a string | YAML single quotes, or a JSON string |
| YAML block: `\|`, `\|-` or `\|+` | Control characters, apart from tab and LF, or a space or tab as its first character after any line breaks, unless its header has a digit | JSON string |

- An edit at any depth waits if YAML would read a plain value or a block as anything but its text, or if it would leave one without text.
- A plain value is offered YAML's single quotes and then a JSON string, leaving out one that can't hold the text, or whose quotes the layer around it can't hold. A block is offered a JSON string where its header stood, with the header's comment after it. That isn't offered if moving the comment would respell an outer layer's escapes in it.
- If only a block's final line breaks don't suit its header, the edit waits with no offer, and Enter types a line break. The innermost pane shows the edit, and the others mark where it starts.
- An edit waits if it would take the last line break from a `|` or `|+` block at the very end of a file, since YAML's readers disagree about such a block. One that already lacks it is shown without one, as PyYAML reads it, and can be edited.
- An edit that has waited is one step to undo.
- A change of style that would alter an expansion, or run into the next string, isn't offered. If nothing can be offered, the whole edit is refused.
- A refused key is dropped, and the reason stays on the screen for as long as she goes on typing. The same goes for Alt with a character, Backspace or Ctrl-H, which some terminals send for Backspace. An edit that's waiting goes on waiting.

### Expansions
- In the shell's double quotes, `$NAME`, `${…}`, `$(…)` and backticks stay live, and are underlined. They decode to their own characters, and a `$` that she types is plain text, which is saved as `\$`. To add, change or delete one, step out of those quotes. In Docker's, the same goes for `$NAME` and `${…}`, and a backslash escapes only `"`, `$` and itself. A name there may have letters of any script, and takes all the digits of `$12`.
- If an edit there would give a meaning to a lone `\` or `$` just before it, that character gains a backslash. A letter typed right after `$NAME` is set apart by `""`, which decodes to nothing.
- Single quotes in an expansion are read as the shells read them, so `"${1//'"'/'\"'}"` doesn't affect the strings after it. If sh and bash would end a string in different places, nothing opens in that command text until they're back in step. If one of them never ends it, and so can't run the script, the shell's double quotes still open.
- A `#!` line doesn't choose between sh and bash, since a script can be run without it. So after `"${A:-it's}"`, single quotes don't open even under `#!/bin/sh`.
- If bash only ends an expansion later than sh does, as in `"${A:-'{}'}"`, all of it counts as the expansion. In `${…}`, a `#` starts no comment and a `<<` no here-document.

### Unquoted text and line breaks
- In a string that stands in unquoted text, an edit is refused if that text would misread it. In a comment, or a YAML key, plain value or block that isn't a layer, she can't add or remove a line break, its indentation or a control character. A plain value also can't take a tab, `: ` or ` #`, nor `,[]{}?` between brackets. A `/* */` comment can't take `*/`. In a Dockerfile's instruction, line breaks, their backslashes and the comments between them stay as they are. If its lines are joined over blanks, CR LF or a comment, she can't make a `$NAME` run across the join, and where an expansion or an escape already does, the rest of that string stays as it is. In a here-document no line can become the delimiter, and after `<<-` the line breaks and their tabs stay as they are. A string's pane shows its line breaks and indentation as they're written there.
- In a block, a new line ends as the first line of the text around the block does. It's indented once it has text, and a line that she empties loses its indentation. An empty line that she types in gains what it lacks.
- A typed or pasted line break is LF in a string. In the file itself it's CR LF if the first line ends that way.

### Ctrl-U
- Ctrl-U asks nothing, and never makes an offer. It works on a value or a list item in the innermost pane, at any depth where text is read as YAML, and each escape becomes the character that it stood for. The caret stays on its character.
- Ctrl-U works only where a plain value would open. So it doesn't in a comment, a `>` block, a `|` block that doesn't open, or a file such as a.txt, whose strings are guessed one by one. Nor does it after Ctrl-T has reread a YAML value in another style.
- Ctrl-U leaves the quotes, and says why, on a key, on any text that she couldn't type into a plain value there, such as `'no'`, `"22:22"`, `'a: b'` or `''`, and on a value that would run into what follows it, as in `'a'#b`.
- Ctrl-U is refused if an outer layer can't hold a character that was an escape, if it would alter an expansion, or if a line would become a here-document's delimiter. While an edit waits, it's ignored.

### The file and the terminal
- The file has to be UTF-8. A missing one is created by a save, without a question, even if it was there when it was opened. Its line endings are kept. The byte-order mark that it was opened with isn't shown or counted as a column. Any other U+FEFF is an ordinary character.
- A file is read-only if nobody has write permission when she saves, even if she's root. Each save of one asks, and a yes saves it with the same mode. "Overwrite it?" is asked after that if it applies, and any key but Y is a no to either.
- At a question, Alt with a character or Backspace is a no. Any other key may follow Esc at once, so Alt-Enter and Alt-Tab are Esc and then that key.
- A signal, or a terminal that closes, ends the program without saving.

### Speed
- A key takes a few milliseconds in a 1 MB file and about 60 ms in a 10 MB one, or some eight times that if the file is all one line. Inside a string, plain value or block that's itself 1 MB, it takes 30 to 100 ms. Ctrl-U takes about a second on a 10 MB value.
- It's much slower to paste more than 16 MiB, or to edit after thousands of lines with `<<` as a shift, or with an unclosed `"${` in a file of no known kind.
