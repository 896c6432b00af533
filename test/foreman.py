#!/usr/bin/env python3
"""Asks the foreman in the built program, $PROGRAM, on the slowest jobs known, and times his answer."""
import time

from game import CARPENTER, MASON, cancel, order, prop, twins_after


def seconds_to_answer(moves):
    with twins_after(moves) as game:
        game.press("\r", "f/F foreman", seconds=30)
        asked = time.monotonic()
        game.press("F")
        game.wait_until(lambda: any(word in game.screen() for word in ["profit", "morning"]), 30)
        return time.monotonic() - asked


STRAY_PROPS = [CARPENTER, prop((1, 0), (7, 1)), prop((34, 1), (36, 2))]
JOBS = {
    "the slowest known": [CARPENTER, prop((4, 0), (7, 1)), "end_day"]
    + [MASON, order(23, "mason"), order(6), "end_day", order(8, "mason"), "end_day", order(18, "mason")],
    "stray props": STRAY_PROPS,
    "out of order": [CARPENTER, "end_day", order(15), "end_day", MASON, MASON]
    + [order(8, "mason"), order(16, "mason"), order(3), "end_day", CARPENTER, "end_day"],
    "idle until the purse is empty": STRAY_PROPS + ["end_day", {"dismiss": "carpenter"}] + ["end_day"] * 6,
    "5,000 moves": [CARPENTER] + [order(20), cancel(20)] * 2500,
}

for name, job in JOBS.items():
    seconds = seconds_to_answer(job)
    print(f"{name}: {seconds:.2f} s")
    assert seconds < 2, name
