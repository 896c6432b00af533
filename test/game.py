"""What the scripts share: the built program, $PROGRAM, on a terminal, and campaigns for it to open."""
import contextlib
import fcntl
import json
import os
import pty
import re
import select
import struct
import subprocess
import tempfile
import termios
import time

CONTRACTS = ["dovecote", "watchpost", "tollgate", "wizard", "belfry", "perch", "twins", "turret"]

# Moves, as campaign.json has them. Pieces are numbered from 1, as on the screen.
CARPENTER, MASON = {"hire": "carpenter"}, {"hire": "mason"}


def order(number, trade="carpenter"):
    return {"order": [number - 1, trade]}


def cancel(number):
    return {"cancel": number - 1}


def prop(foot, head):
    return {"prop": {"foot": {"x": foot[0], "level": foot[1]}, "head": {"x": head[0], "level": head[1]}}}


class Game:
    """Runs at 80 by 24. With no folder for its `saves`, it finds one from the `environment`."""

    def __init__(self, saves, environment):
        self.saves, self.drawn = saves, b""
        self.keyboard, terminal = pty.openpty()
        fcntl.ioctl(terminal, termios.TIOCSWINSZ, struct.pack("4H", 24, 80, 0, 0))
        command = [os.environ["PROGRAM"]] + (["--saves", saves] if saves else [])
        environment = {"TERM": "xterm-256color", **environment}
        self.process = subprocess.Popen(command, stdin=terminal, stdout=terminal, env=environment)
        os.close(terminal)

    def watch(self, seconds):
        end = time.monotonic() + seconds
        with contextlib.suppress(OSError):  # On Linux, that says that the game has closed the terminal.
            while (left := end - time.monotonic()) > 0 and select.select([self.keyboard], [], [], left)[0]:
                self.drawn += os.read(self.keyboard, 65536)

    def screen(self):
        """Returns the words on the screen. Only the cells that change are sent, so they're put in place."""
        cells, row, column = {}, 1, 1
        for numbers, command, char in re.findall(r"\x1b\[([0-?]*)([@-~])|(.)", self.drawn.decode(errors="ignore")):
            if command == "H":
                row, column = map(int, numbers.split(";"))
            elif command == "K":
                cells.update({(row, x): " " for x in range(1 if numbers == "2" else column, 81)})
            elif char:
                cells[row, column] = char
                column += 1
        return " ".join("".join(cells.get((y, x), " ") for y in range(1, 25) for x in range(1, 82)).split())

    def wait_until(self, is_done, seconds):
        end = time.monotonic() + seconds
        while not is_done():
            assert time.monotonic() < end, self.screen()
            self.watch(0.01)

    def wait_for_exit(self, seconds):
        self.wait_until(lambda: self.process.poll() is not None, seconds)
        return self.process.returncode

    def press(self, keys, *phrases, seconds=2):
        """Types the keys, and waits for the screen to show all of the phrases."""
        os.write(self.keyboard, keys.encode())
        self.wait_until(lambda: all(phrase in self.screen() for phrase in phrases), seconds)


@contextlib.contextmanager
def started(saves=None, **environment):
    """Starts a game and waits for its board. It's killed afterward, if it's still running."""
    game = Game(saves, environment)
    try:
        game.press("", "TAKE DOWN THE TOWER", seconds=30)
        yield game
    finally:
        game.process.kill()
        game.process.wait()
        os.close(game.keyboard)


def campaign_in(saves):
    with open(f"{saves}/campaign.json") as file:
        return json.load(file)


@contextlib.contextmanager
def twins_after(moves):
    """Starts a game on the board, at the Quarreling Twins, which has the most pieces."""
    with tempfile.TemporaryDirectory() as saves:
        best = [[name, {"stars": 1, "profit": 0}] for name in CONTRACTS[: CONTRACTS.index("twins")]]
        with open(f"{saves}/campaign.json", "w") as file:
            json.dump({"best": best, "unfinished": [["twins", moves]]}, file)
        with started(saves) as game:
            yield game
