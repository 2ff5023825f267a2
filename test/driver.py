"""Types into the built program on a pseudo-terminal."""
import fcntl
import os
import pty
import select
import shutil
import struct
import subprocess
import termios
from pathlib import Path

STEP_IN, READ_AS, SAVE, QUIT = "\x0f", "\x14", "\x13", "\x11"
LEFT, RIGHT, DOWN, LINE_END, TEXT_END = "\x1b[D", "\x1b[C", "\x1b[B", "\x05", "\x1b[1;5F"
TEXT_START, BACKSPACE, DELETE, ESCAPE = "\x1b[1;5H", "\x7f", "\x1b[3~", "\x1b"
UNQUOTE, UNDO = "\x15", "\x1a"
SHELLS = [shell for shell in ["sh", "bash"] if shutil.which(shell)]


def paste(text):
    return f"\x1b[200~{text}\x1b[201~"


def keys_to(text, index):
    lines = text[:index].split("\n")
    return (LINE_END + RIGHT) * (len(lines) - 1) + RIGHT * len(lines[-1])


def read_output(terminal):
    assert select.select([terminal], [], [], 60)[0], "the program stopped responding"
    try:
        return os.read(terminal, 65536)
    except OSError:  # The program has closed its end.
        return b""


def edit(name, contents, keys, mode=0o644, after_save=QUIT):
    """Opens a file, presses the keys, saves, quits, and returns what the file then holds."""
    Path(name).write_bytes(contents.encode())
    Path(name).chmod(mode)
    terminal, other_end = pty.openpty()
    fcntl.ioctl(other_end, termios.TIOCSWINSZ, struct.pack("4H", 24, 80, 0, 0))
    child = subprocess.Popen(
        [os.environ["PROGRAM"], name],
        stdin=other_end,
        stdout=other_end,
        env={**os.environ, "TERM": "xterm"},
    )
    os.close(other_end)
    try:
        shown = b""
        while b"quit" not in shown:
            output = read_output(terminal)
            assert output, "the program ended before it drew a screen"
            shown += output
        os.write(terminal, (keys + SAVE + after_save).encode())
        while read_output(terminal):
            pass
        assert child.wait(10) == 0
    finally:
        child.kill()
        os.close(terminal)
    return Path(name).read_bytes().decode()
