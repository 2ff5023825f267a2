"""Types into the built program on a pseudo-terminal."""
import fcntl
import os
import pty
import select
import struct
import subprocess
import tempfile
import termios
from concurrent.futures import ProcessPoolExecutor
from pathlib import Path

STEP_IN, READ_AS, UNQUOTE, UNDO, SAVE, QUIT = "\x0f", "\x14", "\x15", "\x1a", "\x13", "\x11"
ENTER, ESCAPE, BACKSPACE, DELETE = "\r", "\x1b", "\x7f", "\x1b[3~"
LEFT, RIGHT, DOWN = "\x1b[D", "\x1b[C", "\x1b[B"
LINE_START, LINE_END, TEXT_START, TEXT_END = "\x01", "\x05", "\x1b[1;5H", "\x1b[1;5F"
# This is for a text with one more character after its last closing quote.
INTO_LAST_STRING = TEXT_END + LEFT + LEFT + STEP_IN


def paste(text):
    return f"\x1b[200~{text}\x1b[201~"


def keys_to(text, index):
    lines = text[:index].split("\n")
    return (LINE_END + RIGHT) * (len(lines) - 1) + RIGHT * len(lines[-1])


def read_output(terminal):
    assert select.select([terminal], [], [], 60)[0], "the program stopped responding"
    try:
        return os.read(terminal, 65536)
    except OSError:  # The program has closed its end.
        return b""


def edit(name, contents, keys, mode=0o644, after_save=QUIT):
    """Opens a file, presses the keys, saves, quits, and returns what the file then holds."""
    Path(name).write_bytes(contents.encode())
    Path(name).chmod(mode)
    terminal, other_end = pty.openpty()
    fcntl.ioctl(other_end, termios.TIOCSWINSZ, struct.pack("4H", 24, 80, 0, 0))
    child = subprocess.Popen(
        [os.environ["PROGRAM"], name],
        stdin=other_end,
        stdout=other_end,
        env={**os.environ, "TERM": "xterm"},
    )
    os.close(other_end)
    try:
        shown = b""
        while b"quit" not in shown:
            output = read_output(terminal)
            assert output, "the program ended before it drew a screen"
            shown += output
        os.write(terminal, (keys + SAVE + after_save).encode())
        while read_output(terminal):
            pass
        assert child.wait(10) == 0
    finally:
        child.kill()
        os.close(terminal)
    return Path(name).read_bytes().decode()


def in_own_folder():
    os.chdir(tempfile.mkdtemp(dir="."))


def check_each(check, cases):
    """Checks the cases in several processes, each with its own folder for the files that it edits."""
    with ProcessPoolExecutor(4, initializer=in_own_folder) as pool:
        list(pool.map(check, cases))
