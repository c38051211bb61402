#!/usr/bin/env -S python3 -B
"""Plays with one stored run that can't be read, and then with storage that never works."""
import time
from book import TOWER, WHEEL
from chromium import SteppedBrowser, served_site
from faults import NOTICE, REFUSED, WORKING, mend, notices, unreadable

with served_site() as site, SteppedBrowser(site) as game:
    game.skid()
    game.skid()
    time.sleep(2)
    wheel_is_unreadable = unreadable(changed_before=time.time() * 1000)
    game.turn_to(TOWER)
    game.skid()
    time.sleep(2)

    # The other leaves are read and stored as usual.
    game.reopen(wheel_is_unreadable)
    game.expect_shown(TOWER, "1 skid")
    game.skid()
    time.sleep(2)
    assert not game.asks_before_leaving()
    game.turn_to(WHEEL)
    game.skid()
    game.expect_shown(WHEEL, "1 skid")
    time.sleep(2)
    assert game.asks_before_leaving() and notices(game) == [NOTICE]

    # A guide plays on while the run comes back.
    game.reopen(wheel_is_unreadable)
    game.press("g", "KeyG")
    mend(game)
    assert game.text(".guide-bar button") == "Back to my run"
    game.press("Escape", "Escape")
    game.expect(".tally", "2 skids")

    game.reopen(REFUSED)
    game.turn_to(TOWER)
    game.win(TOWER)
    game.expect_picture(is_kept=False)
    assert game.asks_before_leaving() and notices(game) == [NOTICE]

    game.reopen(WORKING)
    game.expect_shown(WHEEL, "2 skids")
    game.turn_to(TOWER)
    game.expect_shown(TOWER, "2 skids")
