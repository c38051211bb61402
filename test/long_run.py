#!/usr/bin/env -S python3 -B
"""Times the won page after a long run, beside the same page after a short one.

The run is ten minutes long, or as many as its argument says.
"""
import sys
from chromium import SteppedBrowser, route_of, served_site

# `hurry` holds each of some keys for some tenths of a second, without painting anything.
HURRY = """
    window.hurry = async steps => {
        const brush = document.querySelector("#stage").getContext("2d");
        const skipped = ["drawImage", "fill", "fillRect", "stroke"];
        const send = (type, key) => document.querySelector("#stage")
            .dispatchEvent(new KeyboardEvent(type, { key, code: key, bubbles: true }));
        for (const name of skipped) brush[name] = () => {};
        for (const [keys, tenths] of steps) {
            for (const key of keys) send("keydown", key);
            for (let i = 0; i < tenths; i++) await frame(() => scheduler.yield());
            for (const key of keys) send("keyup", key);
        }
        for (const name of skipped) delete brush[name];
    };
"""


def to_and_fro(minutes):
    return ([(["ArrowLeft"], 30), (["ArrowRight"], 30)] * 10 + [(["h"], 0)]) * minutes


def win_after(game, steps):
    game.turn_to("The Castle")
    game.press("b", "KeyB")
    game.evaluate(f"hurry({[list(step) for step in steps]})")
    game.press("h", "KeyH")
    game.pass_frames(5)
    game.play(route_of("castle"))
    game.expect(".framed p", "It took 3 skids, which is par. The page is kept in your album.")
    game.call("Emulation.setDeviceMetricsOverride", width=1280, height=800, deviceScaleFactor=1,
              mobile=False)
    game.pass_frames(20)


def frames_a_second(game):
    return game.evaluate("""(async () => {
        const start = performance.now();
        for (let i = 0; i < 10; i++) await frame(() => new Promise(realFrame));
        return 10_000 / (performance.now() - start) })()""")


def expect_as_smooth(short, long, when):
    """They take turns, and each has its best try, since the machine may be busy."""
    tries = [[frames_a_second(game) for game in [short, long]] for _ in range(5)]
    after_short, after_long = map(max, zip(*tries))
    print(f"{when}: {after_long:.0f} frames a second, against {after_short:.0f}", flush=True)
    assert after_long >= after_short / 2


minutes = int(sys.argv[1]) if sys.argv[1:] else 10
with (served_site() as site, SteppedBrowser(site, HURRY) as long,
      served_site() as other_site, SteppedBrowser(other_site, HURRY) as short):
    win_after(short, [])
    win_after(long, to_and_fro(minutes))
    expect_as_smooth(short, long, "under the dialog")
    for game in [short, long]:
        game.close_picture()
    expect_as_smooth(short, long, "after it's closed")
