#!/usr/bin/env python3
"""Edits work far larger than any language needs in the built program, and checks what it writes."""
import fcntl
import json
import os
import pty
import signal
import struct
import subprocess
import termios
import time

RIGHT = "\x1b[C"
END = "\x1b[F"

signal.alarm(120)  # A hang fails the test.

# The program runs in another folder than its work's, where its limits must still allow the handout.
os.makedirs("elsewhere", exist_ok=True)


def read_until(keyboard, text):
    screen = b""
    while text not in screen:
        screen += os.read(keyboard, 4096)


def check_handout(saved):
    """Compares the handout's classes with the saved file's, which have no titles."""
    expected = ""
    for each in saved["classes"]:
        expected += each["sounds"] + "\n"
        if not each["abbreviations"]:
            expected += f"  no name for {each['sounds']}\n"
        for given in each["abbreviations"]:
            for reading in given["readings"]:
                warning = "" if reading["is_exact"] else " (not this class)"
                expected += f"  {given['name']} = {reading['sounds']}{warning}\n"

    with open("work.txt", encoding="utf-8") as file:
        _, rows, classes = file.read().split("\n\n")
    assert len(rows.splitlines()) == len(saved["rows"])
    assert classes == expected


def edit(work, keys, reads_why=False):
    """Opens the work, types the keys, writes the handout, quits, and returns what was saved."""
    with open("work.json", "w", encoding="utf-8") as file:
        json.dump(work, file)

    started = time.monotonic()
    keyboard, terminal = pty.openpty()
    fcntl.ioctl(terminal, termios.TIOCSWINSZ, struct.pack("4H", 24, 80, 0, 0))
    command = [os.path.abspath(os.environ["PROGRAM"]), "../work.json"]
    program = subprocess.Popen(command, stdin=terminal, stdout=terminal, cwd="elsewhere")
    os.close(terminal)

    read_until(keyboard, b"named")
    if reads_why:
        asked = time.monotonic()
        os.write(keyboard, b"y")
        read_until(keyboard, b"The saving")
        waited = time.monotonic() - asked
        assert waited < 1, f"the page Why took {waited:.2f} s to open"
        os.write(keyboard, b"y")

    os.write(keyboard, (keys + "hq").encode())
    try:
        while os.read(keyboard, 4096):
            pass
    except OSError:
        pass  # The program has closed the terminal.

    assert program.wait() == 0
    print(f"{time.monotonic() - started:.2f} s")
    with open("work.json", encoding="utf-8") as file:
        saved = json.load(file)
    check_handout(saved)
    return saved


def sounds(first, end):
    return " ".join(f"s{number}" for number in range(first, end))


# 400 sounds and 400 classes, one from each sound to the end. Carrying the first sound past four
# others makes it intrude on their classes.
saved = edit(
    {
        "rows": [{"sounds": sounds(at, at + 5), "marker": f"M{at}"} for at in range(0, 400, 5)],
        "classes": [{"sounds": sounds(at, 400)} for at in range(400)],
    },
    " " + RIGHT * 4,
)
assert [each.get("intruders") for each in saved["classes"]] == [None] + ["s0"] * 4 + [None] * 395
assert sum(len(each["abbreviations"]) for each in saved["classes"]) == 396

# Someone leans on the r key, for a sound and then for its marker.
saved = edit(
    {"rows": [{"sounds": "a", "marker": "K"}], "classes": [{"sounds": "a"}]},
    "r" * 49 + " " + END + "r" * 49,
)
assert saved["repeats"] == 49
assert len(saved["classes"][0]["abbreviations"][0]["readings"]) == 50 * 50

# One more class is entered after 2,500.
saved = edit(
    {"rows": [{"sounds": "a i", "marker": "K"}], "classes": [{"sounds": "a i"}] * 2500},
    "ci\r",
)
assert [each["abbreviations"][0]["name"] for each in saved["classes"]] == ["aK"] * 2500 + ["iK"]

# 100 sounds and 200 classes, of which the last hundred make a ring that forces a repeat. Carrying
# the first sound past its marker leaves that marker spare.
saved = edit(
    {
        "rows": [{"sounds": f"s{at}", "marker": f"M{at}"} for at in range(100)],
        "classes": [{"sounds": sounds(0, 100)}] * 100
        + [{"sounds": f"s{at} s{(at + 1) % 100}"} for at in range(100)],
    },
    " " + RIGHT,
    reads_why=True,
)
assert saved["forcing_classes"] == list(range(101, 201))
assert saved["spare"] == [{"row": 1, "place": 1}]

# As many, with half of the sounds repeated in the open row. Every class needs most of their first
# copies, so the page has thousands of lines.
saved = edit(
    {
        "rows": [{"sounds": sounds(0, 100), "marker": "K"}, {"sounds": sounds(50, 100)}],
        "classes": [{"sounds": sounds(at // 3, 100)} for at in range(200)],
    },
    " " + RIGHT,
    reads_why=True,
)
assert saved["forcing_classes"] == []
assert saved["spare"] == [{"row": 2, "place": place} for place in range(1, 51)]
