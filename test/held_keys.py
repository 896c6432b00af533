#!/usr/bin/env python3
"""Holds keys down in the built program, $PROGRAM, which has to keep up and go on saving."""
import concurrent.futures
import signal

from game import CARPENTER, MASON, campaign_in, cancel, order, started, twins_after

REPEATS_PER_SECOND = 30


def hold_key(game, key, seconds):
    for _ in range(seconds * REPEATS_PER_SECOND):
        game.press(key)
        game.watch(1 / REPEATS_PER_SECOND)


def saved_moves(game):
    return dict(campaign_in(game.saves)["unfinished"]).get("twins", [])


# The foreman has no way from here, and it takes him a good part of a second to find that out.
NO_WAY = [CARPENTER, order(6), order(3), "end_day", order(15), "end_day"]
OFFER = "the morning of day 1, which is 6 moves back"


def check_holding_the_foremans_key(key):
    with twins_after(NO_WAY) as game:
        game.press("\r", "Day 3, 20 left", "Purse 45")
        hold_key(game, key, 10)
        assert OFFER in game.screen(), game.screen()
        game.press("n", "f/F foreman", "Day 3, 20 left", "Purse 45")
        assert saved_moves(game) == NO_WAY
        game.press(key * 2, OFFER)
        game.press("y", "It's the morning of day 1 again")


def check_hanging_up_behind(keys):
    with twins_after(NO_WAY) as game:
        game.press("\r", "Day 3, 20 left")
        game.press("m" + keys)
        game.watch(3)
        game.process.send_signal(signal.SIGHUP)
        game.wait_for_exit(2)
        with started(game.saves) as next_game:
            next_game.press("\r", "mason 1/3", "Purse 40")


# Holding x for a quarter of an hour makes a job this long.
LONG = NO_WAY + [order(20), cancel(20)] * 13_500
WRECKED = [MASON, MASON, order(1, "mason"), order(2, "mason"), "end_day"]

# Each has a job, the keys that lead from the board to that screen, and some words that it shows.
SCREENS = [
    (NO_WAY, "", "Contracts"),
    (NO_WAY, "?", "How to take down a tower"),
    ([CARPENTER], "\r", "Day 1"),
    (NO_WAY, "\r", "Day 3"),
    (NO_WAY, "\rF", OFFER),
    (NO_WAY, "\r\tp", "Place 1"),
    (NO_WAY, "\rR", "Start this job again?"),
    (WRECKED, "\r", "The site is clear"),
    (WRECKED, "\rr", "WHAT FAILED FIRST"),
]
LONG_SCREENS = [(LONG, "", "Contracts"), (LONG, "\r", "Day 3")]


def lag_in(screen, key):
    """Returns None if the key is taken faster than it repeats, so that no hold can leave the game behind."""
    moves, lead, words = screen
    with twins_after(moves) as game:
        game.press(lead, words)
        seconds = 4
        game.press(key * seconds * REPEATS_PER_SECOND + "\x03")
        try:
            game.wait_for_exit(seconds)
        except AssertionError:
            return f"{key!r} at {words!r}, after {len(moves)} moves"
        assert game.process.returncode == 130, game.screen()


def check_saving_ahead_of_slow_keys():
    """Each F asks about a job that he hasn't seen, so these take many seconds in all."""
    with twins_after(NO_WAY) as game:
        game.press("\r", "Day 3, 20 left")
        game.press("m" + "Fnx" * 100)
        game.wait_until(lambda: MASON in saved_moves(game), 2.5)


holds = [(screen, key) for screen in SCREENS for key in "jk\t\r xXpcCuUrRivfFyn?"]
with concurrent.futures.ThreadPoolExecutor(2) as pool:
    lags = list(pool.map(lambda hold: lag_in(*hold), holds))
lags += [lag_in(screen, key) for screen in LONG_SCREENS for key in "jxF"]
assert not any(lags), [lag for lag in lags if lag]
check_saving_ahead_of_slow_keys()

for foremans_key in "fF":
    check_holding_the_foremans_key(foremans_key)
for burst in ["f" * 100, "fn" * 50]:
    check_hanging_up_behind(burst)
