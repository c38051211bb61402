#!/usr/bin/env -S python3 -B
"""Resets the browser's graphics, which wipes every canvas. A page test can't.

With --gpu, the canvases are drawn by an emulated GPU, which takes far longer.
"""
import sys
from book import TOWER
from chromium import SteppedBrowser, served_site, unlike


def look_after(game, key, code, frames=20):
    game.press(key, code)
    game.pass_frames(frames)
    return game.look()


def expect_alike(look, wanted, what):
    """The colors glint, so two looks at the same page aren't quite the same."""
    assert unlike(look, wanted) < 0.01, f"{unlike(look, wanted):.0%} of {what} has changed"


def picture_of_win(game):
    game.win(TOWER)
    game.expect_picture()
    return game.look(".framed img")


has_gpu = "--gpu" in sys.argv
with served_site() as site, SteppedBrowser(site, has_gpu=has_gpu) as game:
    game.turn_to(TOWER)
    picture = picture_of_win(game)
    game.reopen()
    game.reset_graphics()
    assert picture_of_win(game) == picture
    game.reopen()
    game.expect_album(2)
    game.open_album()
    assert game.look(".gallery img") == picture

# This has a browser of its own, since after a third reset Chromium does without the GPU, and so
# draws a little differently.
with served_site() as site, SteppedBrowser(site, has_gpu=has_gpu) as game:
    game.turn_to(TOWER)
    fresh = look_after(game, "r", "KeyR")
    blue = look_after(game, "3", "Digit3")
    guided = look_after(game, "g", "KeyG")
    game.press("Escape", "Escape")
    for _ in range(2):
        game.skid()
        game.pass_frames(10)
        worn = game.look()
        assert unlike(worn, fresh) > 0.02
        game.reset_graphics()
        game.pass_frames(1)
        expect_alike(game.look(), worn, "the worn page")
        game.expect(".tally", "1 skid")
        expect_alike(look_after(game, "z", "KeyZ"), fresh, "the unscraped page")
        expect_alike(look_after(game, "3", "Digit3"), blue, "the blue layer")
        expect_alike(look_after(game, "g", "KeyG"), guided, "the guide's page")
        game.press("Escape", "Escape")
