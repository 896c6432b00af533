#!/usr/bin/env python3
"""Holds keys down in the built program, $PROGRAM, which has to keep up and go on saving."""
import concurrent.futures
import contextlib
import fcntl
import json
import os
import pty
import re
import select
import signal
import struct
import subprocess
import tempfile
import termios
import time

CONTRACTS = ["dovecote", "watchpost", "tollgate", "wizard", "belfry", "perch", "twins"]
CARPENTER, MASON = {"hire": "carpenter"}, {"hire": "mason"}
REPEATS_PER_SECOND = 30


def order(number):
    return {"order": [number - 1, "carpenter"]}


class Game:
    def __init__(self, saves):
        self.saves, self.drawn = saves, b""
        self.keyboard, terminal = pty.openpty()
        fcntl.ioctl(terminal, termios.TIOCSWINSZ, struct.pack("4H", 24, 80, 0, 0))
        command = [os.environ["PROGRAM"], "--saves", saves]
        self.process = subprocess.Popen(command, stdin=terminal, stdout=terminal, env={"TERM": "xterm-256color"})
        os.close(terminal)

    def watch(self, seconds):
        end = time.monotonic() + seconds
        with contextlib.suppress(OSError):  # On Linux, that says that the game has closed the terminal.
            while (left := end - time.monotonic()) > 0 and select.select([self.keyboard], [], [], left)[0]:
                self.drawn += os.read(self.keyboard, 65536)

    def screen(self):
        """Returns the words on the screen. Only the cells that change are sent, so they're put in place."""
        cells, row, column = {}, 1, 1
        for numbers, command, char in re.findall(r"\x1b\[([0-?]*)([@-~])|(.)", self.drawn.decode(errors="ignore")):
            if command == "H":
                row, column = map(int, numbers.split(";"))
            elif command == "K":
                cells.update({(row, x): " " for x in range(1 if numbers == "2" else column, 81)})
            elif char:
                cells[row, column] = char
                column += 1
        return " ".join("".join(cells.get((y, x), " ") for y in range(1, 25) for x in range(1, 82)).split())

    def wait_until(self, is_done, seconds):
        end = time.monotonic() + seconds
        while not is_done():
            assert time.monotonic() < end, self.screen()
            self.watch(0.01)

    def press(self, keys, *phrases, seconds=2):
        os.write(self.keyboard, keys.encode())
        self.wait_until(lambda: all(phrase in self.screen() for phrase in phrases), seconds)

    def hold(self, key, seconds):
        for _ in range(seconds * REPEATS_PER_SECOND):
            self.press(key)
            self.watch(1 / REPEATS_PER_SECOND)

    def saved_moves(self):
        with open(f"{self.saves}/campaign.json") as file:
            return dict(json.load(file)["unfinished"]).get("twins", [])


@contextlib.contextmanager
def game_in(saves):
    game = Game(saves)
    try:
        game.press("", "TAKE DOWN THE TOWER", seconds=30)
        yield game
    finally:
        game.process.kill()
        game.process.wait()
        os.close(game.keyboard)


@contextlib.contextmanager
def twins_after(moves):
    """Starts a game on the board, at the Quarreling Twins, which has the most pieces."""
    with tempfile.TemporaryDirectory() as saves:
        best = [[name, {"stars": 1, "profit": 0}] for name in CONTRACTS[:-1]]
        with open(f"{saves}/campaign.json", "w") as file:
            json.dump({"best": best, "unfinished": [["twins", moves]]}, file)
        with game_in(saves) as game:
            yield game


# The foreman has no way from here, and it takes him a good part of a second to find that out.
NO_WAY = [CARPENTER, order(6), order(3), "end_day", order(15), "end_day"]
OFFER = "the morning of day 1, which is 6 moves back"


def check_holding_the_foremans_key(key):
    with twins_after(NO_WAY) as game:
        game.press("\r", "Day 3, 20 left", "Purse 45")
        game.hold(key, 10)
        assert OFFER in game.screen(), game.screen()
        game.press("n", "f/F foreman", "Day 3, 20 left", "Purse 45")
        assert game.saved_moves() == NO_WAY
        game.press(key * 2, OFFER)
        game.press("y", "It's the morning of day 1 again")


def check_hanging_up_behind(keys):
    with twins_after(NO_WAY) as game:
        game.press("\r", "Day 3, 20 left")
        game.press("m" + keys)
        game.watch(3)
        game.process.send_signal(signal.SIGHUP)
        game.wait_until(lambda: game.process.poll() is not None, 2)
        with game_in(game.saves) as next_game:
            next_game.press("\r", "mason 1/3", "Purse 40")


# Holding x for a quarter of an hour makes a job this long.
LONG = NO_WAY + [order(20), {"cancel": 19}] * 13_500
WRECKED = [MASON, MASON, {"order": [0, "mason"]}, {"order": [1, "mason"]}, "end_day"]

# Each has a job, the keys that lead from the board to that screen, and some words that it shows.
SCREENS = [
    (NO_WAY, "", "Contracts"),
    (NO_WAY, "?", "How to take down a tower"),
    ([CARPENTER], "\r", "Day 1"),
    (NO_WAY, "\r", "Day 3"),
    (NO_WAY, "\rF", OFFER),
    (NO_WAY, "\r\tp", "Place 1"),
    (NO_WAY, "\rR", "Start this job again?"),
    (WRECKED, "\r", "The site is clear"),
    (WRECKED, "\rr", "WHAT FAILED FIRST"),
]
LONG_SCREENS = [(LONG, "", "Contracts"), (LONG, "\r", "Day 3")]


def lag_in(screen, key):
    """Returns None if the key is taken faster than it repeats, so that no hold can leave the game behind."""
    moves, lead, words = screen
    with twins_after(moves) as game:
        game.press(lead, words)
        seconds = 4
        game.press(key * seconds * REPEATS_PER_SECOND + "\x03")
        try:
            game.wait_until(lambda: game.process.poll() is not None, seconds)
        except AssertionError:
            return f"{key!r} at {words!r}, after {len(moves)} moves"
        assert game.process.returncode == 130, game.screen()


def check_saving_ahead_of_slow_keys():
    """Each F asks about a job that he hasn't seen, so these take many seconds in all."""
    with twins_after(NO_WAY) as game:
        game.press("\r", "Day 3, 20 left")
        game.press("m" + "Fnx" * 100)
        game.wait_until(lambda: MASON in game.saved_moves(), 2.5)


holds = [(screen, key) for screen in SCREENS for key in "jk\t\r xXpcCuUrRivfFyn?"]
with concurrent.futures.ThreadPoolExecutor(2) as pool:
    lags = list(pool.map(lambda hold: lag_in(*hold), holds))
lags += [lag_in(screen, key) for screen in LONG_SCREENS for key in "jxF"]
assert not any(lags), [lag for lag in lags if lag]
check_saving_ahead_of_slow_keys()

for foremans_key in "fF":
    check_holding_the_foremans_key(foremans_key)
for burst in ["f" * 100, "fn" * 50]:
    check_hanging_up_behind(burst)
