#!/usr/bin/env -S python3 -B
"""Plays the same keys in two browsers, and wipes canvases at random in one. Both must look alike."""
import random
from book import TOWER
from chromium import SteppedBrowser, served_site, unlike

# This finds every canvas that the page draws on, whatever it's for. Setting a canvas's width wipes
# it and its brush, as a reset does.
WIPES = """
    const canvases = new Set(), { getContext, toBlob } = HTMLCanvasElement.prototype;
    HTMLCanvasElement.prototype.getContext = function (...given) {
        canvases.add(this);
        return getContext.apply(this, given);
    };
    window.wipe = (chosen = -1) => [...canvases].reverse().forEach((canvas, i) => {
        if (chosen >> i & 1) canvas.width = canvas.width;
    });
    HTMLCanvasElement.prototype.toBlob = function (...given) {
        window.beforePicture?.();
        return toBlob.apply(this, given);
    };
"""

# A reset may come as the picture is being made. Then there may be a time when no canvas can be
# copied, or just some can't.
SPOILERS = [
    "beforePicture = () => { beforePicture = null; wipe() }",
    *(f"""beforePicture = () => {{
        beforePicture = null;
        wipe();
        const brush = CanvasRenderingContext2D.prototype, {{ drawImage }} = brush;
        let copies = 0;
        brush.drawImage = function (...given) {{ if ({works}) drawImage.apply(this, given) }};
        setTimeout(() => {{ brush.drawImage = drawImage; wipe() }}, 1500);
    }}""" for works in ["false", "++copies % 4 != 2"]),
]

rng = random.Random(0)
with (served_site() as site, SteppedBrowser(site, WIPES) as wiped,
      served_site() as other_site, SteppedBrowser(other_site) as spared):

    def step(name, act):
        """Wipes any of the latest canvases before or after the step, and compares the next frame."""
        wipes_first = rng.random() < 0.5
        wipe = f"wipe({rng.choice([-1, 1 << rng.randrange(5), rng.randrange(32)])})"
        wiped.evaluate(wipe if wipes_first else "")
        for game in [wiped, spared]:
            act(game)
        wiped.evaluate("" if wipes_first else wipe)
        for game in [wiped, spared]:
            game.pass_frames(1)
        assert unlike(wiped.look(), spared.look()) == 0, f"{wipe} shows after {name}"

    def press(key):
        step(key, lambda game: (game.press(key, ""), game.pass_frames(3)))

    step("a turn", lambda game: game.turn_to(TOWER))
    for key in "123gzrb" * 2:
        step("a skid", lambda game: game.play(["^", "v2"]))
        press(key)

    for spoiler in SPOILERS:
        press("r")
        step("a rest", lambda game: game.pass_frames(5))
        wiped.evaluate(f"void ({spoiler})")
        for game in [wiped, spared]:
            game.win(TOWER)
        for game in [wiped, spared]:
            game.expect_picture()
        assert wiped.look(".framed img") == spared.look(".framed img"), f"the picture shows {spoiler}"

        # The route is being traced, and then it's whole.
        for _ in range(3):
            step("a win", lambda game: game.pass_frames(7))
        step("the dialog", SteppedBrowser.close_picture)
