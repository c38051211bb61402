#!/usr/bin/env -S python3 -B
"""Plays while the stored runs can't be read. A page test's storage always answers at once."""
import time
from book import LABYRINTH, WHEEL
from chromium import SteppedBrowser, served_site, unlike
from faults import BUSY, NOTICE, REFUSED, WORKING, mend, notices


def tap_right(game):
    game.play([">", ".5"])


def start_afresh(game):
    game.press("r", "KeyR")


with served_site() as site, SteppedBrowser(site) as game:
    game.turn_to(LABYRINTH)
    game.skid()
    game.skid()
    game.turn_to(WHEEL)
    game.skid()
    time.sleep(2)

    # A new run with more skids goes on, and is stored. The other leaf has its own.
    game.reopen(BUSY)
    game.skid()
    game.skid()
    mend(game)
    game.expect_shown(WHEEL, "2 skids")
    assert game.is_enabled("Undo") and not game.asks_before_leaving()
    game.reopen(WORKING)
    game.expect_shown(WHEEL, "2 skids")
    game.turn_to(LABYRINTH)
    game.expect_shown(LABYRINTH, "2 skids")
    game.turn_to(WHEEL)
    game.skid()
    time.sleep(3)
    assert notices(game) == []
    game.reopen(WORKING)
    game.pass_frames(20)
    worn = game.look()

    # Nothing that has fewer skids takes the stored run's place. Each round reads what the last left.
    rounds = [(BUSY, tap_right), (BUSY, SteppedBrowser.skid), (BUSY, start_afresh), (REFUSED, tap_right)]
    for fault, play in rounds:
        game.reopen(fault)
        game.expect_shown(WHEEL, "0 skids")
        assert unlike(game.look(), worn) > 0.02
        play(game)
        time.sleep(1)
        mend(game)
        game.expect_shown(WHEEL, "3 skids")
        assert notices(game) == [NOTICE] and not game.asks_before_leaving()
        game.pass_frames(20)
        assert unlike(game.look(), worn) < 0.005

    game.reopen(WORKING)
    game.expect_shown(WHEEL, "3 skids")
