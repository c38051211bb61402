#!/usr/bin/env -S python3 -B
"""Kills the browser under two runs, and then breaks its storage. A page test can do neither."""
import time
from book import LABYRINTH, WHEEL
from chromium import Browser, served_site

CLOCK_A_DAY_FAST = "{ const now = Date.now; Date.now = () => now() + 86_400_000 }"

with served_site() as site:
    with Browser(site, before_page=CLOCK_A_DAY_FAST) as game:
        game.skid()
        game.skid()
        game.turn_to(LABYRINTH)
        game.skid()
        time.sleep(3)

    with Browser(site) as game:
        game.expect_shown(LABYRINTH, "1 skid")
        game.turn_to(WHEEL)
        game.expect(".tally", "2 skids")

        # The clock is right now, and a change is stored though it seems older than the last.
        game.skid()
        time.sleep(3)

    with Browser(site) as game:
        game.expect_shown(WHEEL, "3 skids")

    # A browser whose storage never answers, or is refused, plays on and asks before it leaves.
    for stub in ["new EventTarget()", "{ throw new DOMException('', 'SecurityError') }"]:
        with Browser(site, before_page=f"indexedDB.open = () => {stub}") as game:
            assert not game.asks_before_leaving()
            game.skid()
            game.expect(".tally", "1 skid")
            time.sleep(3)
            assert game.asks_before_leaving()
