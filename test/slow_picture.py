#!/usr/bin/env -S python3 -B
"""Kills the browser between a win and its picture. In a page test, a picture takes no time."""
import re, time
from chromium import Browser, served_site

# The picture is never made. A frame is a tenth of a second, and comes only when it's asked for.
STUBS = """
    HTMLCanvasElement.prototype.toBlob = () => {};
    let waiting = [], now = 0;
    window.requestAnimationFrame = call => waiting.push(call);
    window.frame = async () => {
        now += 100;
        for (const call of waiting.splice(0)) call(now);
        await new Promise(setTimeout);
    };
"""
KEYS = {"<": "ArrowLeft", ">": "ArrowRight", "^": "ArrowUp", "v": "ArrowDown"}


class SteppedBrowser(Browser):
    def pass_frames(self, count):
        self.evaluate(f"(async () => {{ for (let i = 0; i < {count}; i++) await frame() }})()")


with open("site/src/routes.stet") as routes:
    route = re.search(r':wheel => """(.*?)"""', routes.read(), re.S)[1].split()

with served_site() as site:
    with SteppedBrowser(site, before_page=STUBS) as game:
        for i, word in enumerate(route):
            if i == len(route) - 1:
                tally = game.text(".tally")
                time.sleep(3)
            for symbol, key in KEYS.items():
                if symbol == "v" or symbol not in word:
                    game.key("keyUp", key, key)
                if symbol in word:
                    game.key("keyDown", key, key)
            game.pass_frames(int(word.lstrip("<>^v.") or 1))

        game.expect(".advice", "The initial is painted. Look at the blue diagrams to see what lay beneath.")
        time.sleep(3)

    # The run is back, as it was before the last step.
    with Browser(site) as game:
        game.expect(".tally", tally)
