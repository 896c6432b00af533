#!/usr/bin/env python3
"""Plays the whole campaign in the built program, $PROGRAM, with a fresh run for each contract."""
import tempfile

from game import CONTRACTS, campaign_in, started


def play_and_quit(home, keys, *phrases):
    with started(HOME=home) as game:
        game.press(keys, *phrases)
        game.press("q")
        assert game.wait_for_exit(30) == 0, game.screen()


with tempfile.TemporaryDirectory() as home:
    for won in range(1, len(CONTRACTS) + 1):
        # Each job is left part way, and the foreman finishes it in the next run.
        play_and_quit(home, "\r" + "f" * 6)
        play_and_quit(home, "\r" + "f" * 80 + "\r")
        campaign = campaign_in(f"{home}/.local/state/take-down-the-tower")
        assert [best["stars"] for _, best in campaign["best"]] == [2] * won, campaign
        assert len(campaign["unfinished"]) == won, campaign  # Finished jobs keep their moves too.

    play_and_quit(home, "", "Every tower is down", "see the account")
