#!/usr/bin/env -S python3 -B
"""Draws what's played while storage is out of order, and compares what's kept with a model.

It plays five rounds, or as many as its argument says.
"""
import random, sys, time
from collections import namedtuple
from book import TOWER, WHEEL
from chromium import SteppedBrowser, served_site
from faults import BUSY, NOTICE, REFUSED, UNLISTED, WORKING, mend, notices, unreadable

LEAVES = [WHEEL, TOWER]
FAULTS = [unreadable(), UNLISTED, BUSY, REFUSED]
Run = namedtuple("Run", "skids has_bookmark can_undo")
FRESH = Run(0, False, False)


def shown_run(game):
    return Run(int(game.text(".tally").split()[0]), game.is_enabled("Hop back"), game.is_enabled("Undo"))


def shown_leaf(game):
    return next(leaf for leaf in LEAVES if leaf.title == game.text("#leaf-title"))


def expect_runs(game, last_open, runs, pictures):
    """The game is on the leaf that was last open, and is left there."""
    assert shown_leaf(game) == last_open, f"{last_open.title} isn't open"
    game.expect_album(pictures)
    for leaf in sorted(LEAVES, key=lambda leaf: leaf == last_open):
        game.turn_to(leaf)
        wanted = runs.get(leaf, FRESH)
        assert shown_run(game) == wanted, f"{leaf.title} has {shown_run(game)}, and not {wanted}"
    time.sleep(0.5)


def play(game, action):
    if action == "skid":
        game.skid()
    elif action == "run":
        game.play([">", ".10"])
    elif action == "win":
        play(game, "r")
        game.win(TOWER)
    else:
        game.press(action, f"Key{action.upper()}")
        game.pass_frames(5)


rounds = int(sys.argv[1]) if sys.argv[1:] else 5
rng = random.Random(rounds)
with served_site() as site, SteppedBrowser(site) as game:
    stored, pictures = {}, 0
    for leaf in LEAVES:
        game.turn_to(leaf)
        game.skid()
        stored[leaf] = Run(1, False, False)
    last_open = TOWER
    time.sleep(2)

    for round in range(rounds):
        fault, is_mended = FAULTS[round % len(FAULTS)], rng.random() < 0.8
        actions = rng.choices(["skid", "skid", "skid", "run", "r", "b", "turn"], k=rng.randrange(6))
        if is_mended and rng.random() < 0.25:
            actions += ["turn"] * (1 - actions.count("turn") % 2) + ["win"]
            actions += rng.choice([[], ["r"], ["turn"]])
        print(f"fault {round % len(FAULTS)}, {actions}, mended: {is_mended}, over {stored}", flush=True)

        game.reopen(fault)
        leaf, played, is_finished = WHEEL, {}, False
        for action in actions:
            if action == "turn":
                leaf = TOWER if leaf == WHEEL else WHEEL
                game.turn_to(leaf)
            else:
                play(game, action)
                played[leaf] = shown_run(game)
                is_finished = action == "win"

        # Only storage that refuses everything can't keep a picture.
        has_won = "win" in actions
        if has_won and fault == REFUSED:
            game.expect_picture(is_kept=False)
        time.sleep(1)
        if is_mended:
            mend(game)
            last_open = leaf if actions else last_open
            runs = dict(stored)
            for leaf, run in played.items():
                if leaf not in stored or run.skids > stored[leaf].skids or (has_won and leaf == TOWER):
                    runs[leaf], stored[leaf] = run, run._replace(can_undo=False)
            if is_finished:
                del stored[TOWER]
            expect_runs(game, last_open, runs, pictures + has_won)
            pictures += has_won and fault != REFUSED
        assert notices(game) == [NOTICE], notices(game)

        # A tab that never read the runs has changed none, whichever leaf it may have turned to.
        game.reopen(WORKING)
        last_open = last_open if is_mended else shown_leaf(game)
        expect_runs(game, last_open, stored, pictures)
