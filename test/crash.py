#!/usr/bin/env -S python3 -B
"""Kills the browser under two runs, and then breaks its storage. A page test can do neither."""
import time
from chromium import Browser, served_site

CLOCK_A_DAY_FAST = "{ const now = Date.now; Date.now = () => now() + 86_400_000 }"


def turn_to(game, title):
    game.evaluate("document.querySelector('[aria-label=Contents]').click()")
    game.expect(".contents h2", "Contents")
    game.evaluate(f"""[...document.querySelectorAll('.contents b')]
        .find(name => name.textContent == "{title}").click()""")
    game.expect("#leaf-title", title)
    game.pass_frames(30)


def asks_before_leaving(game):
    return not game.evaluate("dispatchEvent(new Event('beforeunload', { cancelable: true }))")


with served_site() as site:
    with Browser(site, before_page=CLOCK_A_DAY_FAST) as game:
        game.skid()
        game.skid()
        turn_to(game, "The Labyrinth")
        game.skid()
        time.sleep(3)

    with Browser(site) as game:
        game.expect("#leaf-title", "The Labyrinth")
        game.expect(".tally", "1 skid")
        turn_to(game, "The Wheel of the Heavens")
        game.expect(".tally", "2 skids")

        # The clock is right now, and a change is stored though it seems older than the last.
        game.skid()
        time.sleep(3)

    with Browser(site) as game:
        game.expect("#leaf-title", "The Wheel of the Heavens")
        game.expect(".tally", "3 skids")

    # A browser whose storage never answers, or is refused, plays on and asks before it leaves.
    for stub in ["new EventTarget()", "{ throw new DOMException('', 'SecurityError') }"]:
        with Browser(site, before_page=f"indexedDB.open = () => {stub}") as game:
            assert not asks_before_leaving(game)
            game.skid()
            game.expect(".tally", "1 skid")
            time.sleep(3)
            assert asks_before_leaving(game)
