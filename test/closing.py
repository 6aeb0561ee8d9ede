#!/usr/bin/env python3
"""Closes the built program's terminal, as closing a window does, while its work is unsaved."""
import json
import os
import pty
import signal
import time
from pathlib import Path

signal.alarm(60)  # A hang fails the test.


def read_until(keyboard, text):
    screen = b""
    while text not in screen:
        screen += os.read(keyboard, 4096)


def close_after(name, make_other):
    """Edits new work, puts something else in its file's place, and closes the terminal."""
    program, keyboard = pty.fork()
    if program == 0:
        os.execv(os.environ["PROGRAM"], ["sounds", name])

    read_until(keyboard, b"named")
    os.write(keyboard, b"m")
    while "Ṇ" not in Path(name).read_text(encoding="utf-8"):
        time.sleep(0.05)

    make_other("other")
    os.rename("other", name)
    read_until(keyboard, b"Not saved")
    os.close(keyboard)

    assert os.waitstatus_to_exitcode(os.waitpid(program, 0)[1]) == -signal.SIGHUP
    with open(f"{name}.unsaved1", encoding="utf-8") as file:
        assert json.load(file)["rows"] == [{"sounds": "", "marker": "Ṇ"}]


close_after("replaced.json", lambda name: Path(name).write_text("theirs"))
assert Path("replaced.json").read_text() == "theirs"

# Reading a named pipe would wait forever.
close_after("piped.json", os.mkfifo)
assert Path("piped.json").is_fifo()
