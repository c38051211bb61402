#!/usr/bin/env -S python3 -B
"""Plays with one stored run that can't be read, and then with storage that never works."""
import time
from chromium import SteppedBrowser, route_of, served_site
from faults import NOTICE, REFUSED, WORKING, expect_shown, mend, notices, unreadable

WHEEL, TOWER = "The Wheel of the Heavens", "The Bell Tower"

with served_site() as site, SteppedBrowser(site) as game:
    game.skid()
    game.skid()
    time.sleep(2)
    wheel_is_unreadable = unreadable(changed_before=time.time() * 1000)
    game.turn_to(TOWER)
    game.skid()
    time.sleep(2)

    # The other leaves are read and stored as usual.
    game.reopen(wheel_is_unreadable)
    expect_shown(game, f"{TOWER}: 1 skid")
    game.skid()
    time.sleep(2)
    assert not game.asks_before_leaving()
    game.turn_to(WHEEL)
    game.skid()
    expect_shown(game, f"{WHEEL}: 1 skid")
    time.sleep(2)
    assert game.asks_before_leaving() and notices(game) == [NOTICE]

    # A guide plays on while the run comes back.
    game.reopen(wheel_is_unreadable)
    game.press("g", "KeyG")
    mend(game)
    assert game.text(".guide-bar button") == "Back to my run"
    game.press("Escape", "Escape")
    game.expect(".tally", "2 skids")

    game.reopen(REFUSED)
    game.turn_to(TOWER)
    game.play(route_of("bell_tower"))
    game.expect(".framed p", lambda text: "This browser couldn't keep the page" in text)
    assert game.asks_before_leaving() and notices(game) == [NOTICE]

    game.reopen(WORKING)
    expect_shown(game, f"{WHEEL}: 2 skids")
    game.turn_to(TOWER)
    expect_shown(game, f"{TOWER}: 2 skids")
