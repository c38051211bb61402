#!/usr/bin/env -S python3 -B
"""Checks what's on the screen while storage is busy, and as it comes free."""
import time
from book import LABYRINTH, TOWER, WHEEL
from chromium import SteppedBrowser, served_site
from faults import BUSY, NOTICE, WORKING, mend, notices

# A notice soon goes, so the page itself measures it and the rockers, as soon as it has slid in.
MEASURE = """
    window.measured = new Promise(resolve => new MutationObserver(async () => {
        const notice = document.querySelector("[data-kind]");
        if (!notice) return;
        await Promise.all(notice.getAnimations().map(slide => slide.finished));
        const boxes = [notice, ...document.querySelectorAll(".rocker")];
        resolve(boxes.map(box => box.getBoundingClientRect().toJSON()));
    }).observe(document, { childList: true, subtree: true }));
"""


def store_skids(game, leaf, skids):
    game.turn_to(leaf)
    for _ in range(skids):
        game.skid()
    time.sleep(2)


def overlap(box, other):
    return (box["left"] < other["right"] and other["left"] < box["right"]
            and box["top"] < other["bottom"] and other["top"] < box["bottom"])


with served_site() as site, SteppedBrowser(site) as game:
    # The contents stay open as the runs come back, and the leaf behind them is turned.
    store_skids(game, LABYRINTH, 1)
    game.reopen(BUSY)
    game.expect_shown(WHEEL, "0 skids")
    game.open_contents()
    assert game.text("#leaf-labyrinth small") == "Par 4"
    mend(game)
    assert game.text("#leaf-labyrinth small") == "Par 4 · under way"
    game.expect_shown(LABYRINTH, "1 skid")
    game.click(".contents footer button")

    # A look at a layer goes on while the stored run takes the other's place.
    store_skids(game, WHEEL, 2)
    game.reopen(BUSY)
    game.skid()
    game.press("3", "Digit3")
    game.expect_shown(WHEEL, "1 skid")
    mend(game)
    game.expect_shown(WHEEL, "2 skids")
    assert not game.is_enabled("Undo")
    assert game.text(".advice") == "This is the oldest layer by itself. Move to go back to the hare."

    # A win stands against a stored run with more skids, and its dialog waits for the storage.
    store_skids(game, TOWER, 5)
    game.reopen(BUSY)
    game.turn_to(TOWER)
    game.win(TOWER)
    time.sleep(5)
    game.expect_won()
    game.expect_album(0)
    assert game.text("dialog") == ""
    mend(game)
    game.expect(".framed p", "It took 3 skids, which is par. The page is kept in your album.")
    game.reopen(WORKING)
    game.expect_shown(TOWER, "0 skids")
    game.expect_album(1)

    # On a touch screen the notice is at the top, clear of the thumbs.
    for width, height in [(390, 844), (320, 568), (844, 390)]:
        game.reopen(BUSY + MEASURE, touch_screen=(width, height))
        notice, *rockers = game.evaluate("measured")
        assert notices(game) == [NOTICE]
        assert 0 <= notice["top"] < 40 and 0 <= notice["left"] < notice["right"] <= width, notice
        assert [rocker["width"] > 0 and not overlap(notice, rocker) for rocker in rockers] == [True] * 2
