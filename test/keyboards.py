#!/usr/bin/env -S python3 -B
"""Presses the keys of other keyboards on the built site. A page test only has a US one."""
from chromium import Browser, served_site

NEEDS_SPEED = "A skid needs speed. Take a run-up, or jump first."
HOP_BACK = "[aria-label='Hop back']"
RED_COLUMNS = "This is the middle layer by itself. Move to go back to the hare."

with served_site() as site, Browser(site) as game:
    # Z undoes on a French keyboard and a Russian one. A hare that had jumped could then skid.
    for key, code in [("z", "KeyW"), ("я", "KeyZ")]:
        game.skid()
        game.expect(".tally", "1 skid")
        game.press(key, code)
        game.press("ArrowDown", "ArrowDown")
        game.expect(".advice", NEEDS_SPEED)
        game.expect(".tally", "0 skids")

    # W still jumps, so the skid counts.
    game.press("w", "KeyW")
    game.press("ArrowDown", "ArrowDown")
    game.expect(".tally", "1 skid")

    # R starts afresh on Colemak and on a Russian keyboard, and Undo brings the skid back.
    for key, code in [("r", "KeyS"), ("к", "KeyR")]:
        game.press(key, code)
        game.expect(".tally", "0 skids")
        game.press("z", "KeyZ")
        game.expect(".tally", "1 skid")

    # G calls the guide on a Russian keyboard and on Colemak.
    for key, code in [("п", "KeyG"), ("g", "KeyT")]:
        game.press(key, code)
        game.expect(".guide-bar button", "Back to my run")
        game.press("Escape", "Escape")
        game.expect(".guide-bar button", "")
        game.expect(".tally", "1 skid")

    # B lays the bookmark on a Russian keyboard and on Dvorak, and H ends a leap. A hare that was
    # still in the air could then skid.
    for lay, hop in [(("и", "KeyB"), ("р", "KeyH")), (("b", "KeyN"), ("h", "KeyJ"))]:
        game.press("r", "KeyR")
        game.pass_frames(30)
        game.expect(".advice", lambda text: text != NEEDS_SPEED)
        game.expect(HOP_BACK + ":enabled", "")
        game.press(*lay)
        game.expect(HOP_BACK + ":enabled", lambda text: "Hop back" in text)
        game.press("ArrowUp", "ArrowUp")
        game.pass_frames(1)
        game.press(*hop)
        game.press("ArrowDown", "ArrowDown")
        game.expect(".advice", NEEDS_SPEED)
        game.expect(".tally", "0 skids")

    # The French 2 needs no Shift.
    game.press("é", "Digit2")
    game.expect(".advice", RED_COLUMNS)

    # The French Q is where A is, and still runs left.
    game.key("keyDown", "q", "KeyA")
    game.pass_frames(2)
    assert game.evaluate("document.querySelector('#steering').classList.contains('first')")
