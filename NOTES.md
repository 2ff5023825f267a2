# Notes

## Open questions
- **Which quoting styles?** The spec says "a few". These are the ones that container files use: JSON strings, YAML single quotes, and the shell's double quotes, single quotes, and single quotes that are spliced with `'\''`.
- **What does `"$HOME"` decode to, if nothing is executed?** To the characters `$HOME`. What she types is always plain text, so her own `$` is saved as `\$`.

## Rules that must always hold
1. Decoding the saved file through the same layers gives exactly what I typed.
2. Whatever I didn't edit keeps its spelling, escapes included.
3. If a quoting style can't hold my character, nothing changes until I've chosen another style.
4. Every pane shows my caret at the same place in the text.
5. Nothing in my file is ever executed.
6. My file changes only when I save, and a save never leaves half a file or silently replaces someone else's changes.
