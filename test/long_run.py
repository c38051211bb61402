#!/usr/bin/env -S python3 -B
"""Times the won page after a long run, and counts what it draws, beside a short run's page.

The run is ten minutes long, or as many as its argument says. With --random after that, it leaps
all over the page, and not to and fro.
"""
import random, sys
from book import CASTLE, LABYRINTH
from chromium import SteppedBrowser, served_site

# `hurry` holds each of some keys for some tenths of a second, without painting anything.
HURRY = """
    window.hurry = async steps => {
        const brush = document.querySelector("#stage").getContext("2d");
        const skipped = ["drawImage", "fill", "fillRect", "stroke"];
        const send = (type, key) => document.querySelector("#stage")
            .dispatchEvent(new KeyboardEvent(type, { key, code: key, bubbles: true }));
        for (const name of skipped) brush[name] = () => {};
        for (const [keys, tenths] of steps) {
            for (const key of keys) send("keydown", key);
            for (let i = 0; i < tenths; i++) await frame(() => scheduler.yield());
            for (const key of keys) send("keyup", key);
        }
        for (const name of skipped) delete brush[name];
    };
"""


# This counts every call that draws, on any canvas.
COUNT = """
    window.callsInFrame = async () => {
        let calls = 0;
        const methods = [CanvasRenderingContext2D, Path2D].flatMap(({ prototype }) => Object
            .entries(Object.getOwnPropertyDescriptors(prototype))
            .filter(([name, { value }]) => name != "constructor" && typeof value == "function")
            .map(([name, { value }]) => [prototype, name, value]));
        for (const [owner, name, real] of methods) {
            owner[name] = function (...given) { calls++; return real.apply(this, given) };
        }
        await frame();
        for (const [owner, name, real] of methods) owner[name] = real;
        return calls;
    };
"""


def at_random(minutes):
    rng = random.Random(minutes)
    keys = [["ArrowLeft"], ["ArrowRight"], ["ArrowLeft", "ArrowUp"], ["ArrowRight", "ArrowUp"]]
    return [(rng.choice(keys), 10) if second % 60 else (["h"], 0) for second in range(60 * minutes)]


def to_and_fro(minutes):
    return ([(["ArrowLeft"], 30), (["ArrowRight"], 30)] * 10 + [(["h"], 0)]) * minutes


def win_after(game, steps):
    game.turn_to(CASTLE)
    game.press("b", "KeyB")
    game.evaluate(f"hurry({[list(step) for step in steps]})")
    game.press("h", "KeyH")
    game.pass_frames(5)
    game.win(CASTLE)
    game.expect_picture()
    assert game.text(".framed p").startswith("It took 3 skids, which is par.")
    game.resize(1280, 800)
    game.pass_frames(20)


def frames_a_second(game):
    return game.evaluate("""(async () => {
        const start = performance.now();
        for (let i = 0; i < 10; i++) await frame(() => new Promise(realFrame));
        return 10_000 / (performance.now() - start) })()""")


def expect_as_smooth(short, long, when):
    """They take turns, and each has its best try, since the machine may be busy."""
    tries = [[frames_a_second(game) for game in [short, long]] for _ in range(5)]
    after_short, after_long = map(max, zip(*tries))
    print(f"{when}: {after_long:.0f} frames a second, against {after_short:.0f}", flush=True)
    assert after_long >= after_short / 2


def expect_as_little_drawn(short, long):
    """However the won page is come to, a frame of it draws no more for a longer route."""
    ways = {
        "as it is": lambda game: None,
        "looking at a layer": lambda game: game.press("3", "Digit3"),
        "after the guide": lambda game: (game.press("g", "KeyG"), game.play([".3", ">"])),
        "after R and Z": lambda game: (game.press("r", "KeyR"), game.play([".3"]), game.press("z", "KeyZ")),
        "turned back to": lambda game: (game.turn_to(LABYRINTH), game.turn_to(CASTLE)),
        "after a reset": SteppedBrowser.reset_graphics,
    }
    for game in [short, long]:
        game.call("Emulation.clearDeviceMetricsOverride")
    for name, way in ways.items():
        for game in [short, long]:
            way(game)
            game.pass_frames(20)
        after_short, after_long = [game.evaluate("callsInFrame()") for game in [short, long]]
        assert after_long <= after_short, f"{name}, a frame takes {after_long} calls, and not {after_short}"


minutes = int(sys.argv[1]) if sys.argv[1:] else 10
with served_site() as site, SteppedBrowser(site, HURRY + COUNT) as short:
    win_after(short, [])
    with served_site() as other_site, SteppedBrowser(other_site, HURRY + COUNT) as long:
        win_after(long, at_random(minutes) if "--random" in sys.argv else to_and_fro(minutes))
        expect_as_smooth(short, long, "under the dialog")
        for game in [short, long]:
            game.close_picture()
        expect_as_smooth(short, long, "after it's closed")
        expect_as_little_drawn(short, long)
