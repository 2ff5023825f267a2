"""Other people's programs, which read what the editor has saved."""
import os
import shutil
import subprocess
from pathlib import Path

try:
    import yaml
except ImportError:
    yaml = None

SHELLS = [shell for shell in ["sh", "bash"] if shutil.which(shell)]


def has_yaml():
    """Says so if PyYAML is missing, since the caller then skips its checks of YAML."""
    if yaml is None:
        print("PyYAML isn't installed, so YAML wasn't compared with it")
    return yaml is not None


def run_shell(script, shell, *flags):
    Path("run.sh").write_bytes(script.encode())
    return subprocess.run(
        [shutil.which(shell), *flags, "run.sh"],
        env={"PATH": os.defpath, "NAME": "Ada", "NUMBER": "2"},
        stdin=subprocess.DEVNULL,
        capture_output=True,
        timeout=60,
    )


def printed(script, shell="sh"):
    """Returns the output of a script, which has to run without an error."""
    done = run_shell(script, shell)
    assert done.returncode == 0 and not done.stderr, (script, done.stderr)
    return done.stdout.decode()


def printed_by_all(script):
    return [printed(script, shell) for shell in SHELLS]
