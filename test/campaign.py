#!/usr/bin/env python3
"""Plays the whole campaign in the built program, $PROGRAM, with a fresh run for each contract."""
import fcntl
import json
import os
import pty
import select
import struct
import subprocess
import tempfile
import termios


def play(home, keys):
    """Types the keys and then q, and returns all that was drawn."""
    keyboard, terminal = pty.openpty()
    fcntl.ioctl(terminal, termios.TIOCSWINSZ, struct.pack("4H", 24, 80, 0, 0))
    environment = {"HOME": home, "TERM": "xterm-256color"}
    game = subprocess.Popen([os.environ["PROGRAM"]], stdin=terminal, stdout=terminal, env=environment)
    os.close(terminal)

    drawn, has_typed = b"", False
    try:
        while select.select([keyboard], [], [], 30)[0] and (output := os.read(keyboard, 65536)):
            drawn += output
            if not has_typed and b"TAKE DOWN THE TOWER" in drawn:
                os.write(keyboard, keys + b"q")
                has_typed = True
    except OSError:
        pass  # On Linux, this is how a read says that the game has closed the terminal.

    os.close(keyboard)
    assert game.wait(30) == 0, drawn[-500:]
    return drawn


CONTRACTS = 8

with tempfile.TemporaryDirectory() as home:
    for won in range(1, CONTRACTS + 1):
        # Each job is left part way, and the foreman finishes it in the next run.
        play(home, b"\r" + b"f" * 6)
        play(home, b"\r" + b"f" * 80 + b"\r")
        with open(f"{home}/.local/state/take-down-the-tower/campaign.json") as file:
            campaign = json.load(file)
        assert [best["stars"] for _, best in campaign["best"]] == [2] * won, campaign
        assert len(campaign["unfinished"]) == won, campaign  # Finished jobs keep their moves too.

    board = play(home, b"")
    assert b"Every tower is down" in board and b"see the account" in board
