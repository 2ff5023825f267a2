#!/usr/bin/env python3
"""Saves a read-only file on the real disk, in the built program."""
import os
from pathlib import Path

from driver import QUIT, edit


def test_read_only_file():
    """The file is reached by a link, and is in another folder."""
    Path("locked").mkdir()
    for name, answers, saved in [("no", "n" + QUIT + "y", "a"), ("yes", "y" + QUIT, "ba")]:
        Path(name).symlink_to(f"locked/{name}")
        assert edit(name, "a", "b", mode=0o444, after_save=answers) == saved
        assert Path(name).is_symlink() and Path(name).stat().st_mode == 0o100444
    assert sorted(os.listdir("locked")) == ["no", "yes"]


test_read_only_file()
