#!/usr/bin/env python3
"""Asks the foreman in the built program, $PROGRAM, on the slowest jobs known, and times his answer."""
import fcntl
import json
import os
import pty
import select
import struct
import subprocess
import tempfile
import termios
import time

EARLIER = ["dovecote", "watchpost", "tollgate", "wizard", "belfry", "perch"]
CARPENTER, MASON = {"hire": "carpenter"}, {"hire": "mason"}


def order(number, trade):
    return {"order": [number - 1, trade]}


def prop(foot, head):
    return {"prop": {"foot": {"x": foot[0], "level": foot[1]}, "head": {"x": head[0], "level": head[1]}}}


def wait_for(keyboard, words):
    drawn = b""
    while not any(word in drawn for word in words):
        assert select.select([keyboard], [], [], 30)[0], drawn[-500:]
        drawn += os.read(keyboard, 65536)


def seconds_to_answer(saves, moves):
    """Opens the Quarreling Twins, which has the most pieces, after these moves, and presses F."""
    best = [[name, {"stars": 1, "profit": 0}] for name in EARLIER]
    with open(f"{saves}/campaign.json", "w") as file:
        json.dump({"best": best, "unfinished": [["twins", moves]]}, file)

    keyboard, terminal = pty.openpty()
    fcntl.ioctl(terminal, termios.TIOCSWINSZ, struct.pack("4H", 24, 80, 0, 0))
    command = [os.environ["PROGRAM"], "--saves", saves]
    game = subprocess.Popen(command, stdin=terminal, stdout=terminal, env={"TERM": "xterm-256color"})
    os.close(terminal)
    try:
        wait_for(keyboard, [b"TAKE DOWN THE TOWER"])
        os.write(keyboard, b"\r")
        wait_for(keyboard, [b"f/F"])
        asked = time.monotonic()
        os.write(keyboard, b"F")
        wait_for(keyboard, [b"profit", b"morning"])
        return time.monotonic() - asked
    finally:
        game.kill()
        game.wait()
        os.close(keyboard)


STRAY_PROPS = [CARPENTER, prop((1, 0), (7, 1)), prop((34, 1), (36, 2))]
JOBS = {
    "stray props": STRAY_PROPS,
    "out of order": [CARPENTER, "end_day", order(15, "carpenter"), "end_day", MASON, MASON]
    + [order(8, "mason"), order(16, "mason"), order(3, "carpenter"), "end_day", CARPENTER, "end_day"],
    "idle until the purse is empty": STRAY_PROPS + ["end_day", {"dismiss": "carpenter"}] + ["end_day"] * 6,
    "5,000 moves": [CARPENTER] + [order(20, "carpenter"), {"cancel": 19}] * 2500,
}

for name, job in JOBS.items():
    with tempfile.TemporaryDirectory() as folder:
        seconds = seconds_to_answer(folder, job)
    print(f"{name}: {seconds:.2f} s")
    assert seconds < 2, name
