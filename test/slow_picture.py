#!/usr/bin/env -S python3 -B
"""Kills the browser between a win and its picture. In a page test, a picture takes no time."""
import time
from book import WHEEL
from chromium import Browser, SteppedBrowser, served_site

NO_PICTURE = "HTMLCanvasElement.prototype.toBlob = () => {};"

solution = WHEEL.solution()
with served_site() as site:
    with SteppedBrowser(site, before_page=NO_PICTURE) as game:
        game.play(solution[:-1])
        tally = game.text(".tally")
        time.sleep(3)
        game.play(solution[-1:])
        game.expect_won()
        time.sleep(3)

    # The run is back, as it was before the last step.
    with Browser(site) as game:
        game.expect(".tally", tally)
