# Skidding Through the Parchment

This is a game for a web browser. A small inked hare runs along lines of invented handwriting, on a
page that has been written three times. Each skid scrapes off a layer: under the black lines are red
columns, and under those are blue diagrams. Gather a color from each layer, and carry all three to
the decorated initial. The worn page, with your route dotted across it, is then kept in an album.
The book has 26 leaves, one for each letter, and a guide can show you how to win each of them.

## How to run it

You need Stet, and Node 22.15 or later. Run this at the project's top, and then open
http://127.0.0.1:8080.

    stet run

Stet's pages are experimental, and the game has only been tried in Chromium.

## How to play

A new game opens on The Wheel of the Heavens, with the hare at the left of a black line. Try this:

1. Hold → for half a second, and press ↓ as you run. The hare skids and scrapes a hole in the line.
   The count under the page says "1 skid".
2. Press 3. The run pauses, and you see the blue diagrams by themselves. Press 3 again to go back.
3. Press Z. The ink comes back, and the count says "0 skids".
4. Press G. A green hare shows the way, and stops with "The guide has the vermilion." Press G to let
   it go on, or Escape to go back to your own run.

| Keys | What they do |
|-|-|
| ← → or A D | Run. Push against ink to climb it. |
| ↑, W or Space | Jump, and go higher if it's held. |
| ↓ or S | Skid, after a run-up, while climbing, or once in each leap. |
| 1 2 3 | Pause, and look at one layer by itself. |
| Z, R | Undo, and start afresh. |
| B, H | Lay the bookmark, and hop back to it. |
| G, Escape | Watch the guide or let it go on, and go back to your run. |
| M | Turn the sound on or off. |

A touch screen has a rocker for each thumb, and buttons for the rest. Buried ink doesn't show
through, so your clues are the old worn patches, the glints of buried colors and a look at a layer.

## What is proved

The proofs are about the rules, and cover calls that return. They use these words:

- The page is a grid of 540 by 360 *spots*, and the hare is a square of 11 by 11. Play goes in
  *ticks*, 60 to a second.
- The hare's *footing* is where it last stood, skidded or ended a hop, with the colors and the route
  that it had then. A hare that's put *at rest* has no speed, but falls if there's no ink under it.
- Ink is *lasting* where the layer that shows and every layer beneath it all have ink. It stays
  solid through any skid, and any other spot is bare now or after one or two skids.
- A place is a *trap* if the hare can't get 12 spots from it without scraping, or if lasting ink and
  the page's edges shut it off from the hare's start. So a roomy cage that can be scraped is no
  trap.

**Every spot shows exactly one layer, and only its visible ink is solid.** The hare fits in a place
exactly when that's on the page and no ink shows there. Running, jumping, climbing and sliding never
take it through a wall, however thin. Hidden ink doesn't change how it moves or whether a skid
begins, though it does count in deciding what's a trap.

**A skid removes at most one layer from each spot, and the oldest never wears away.** A skid begins,
and is counted, just when it's pressed and allowed, and never during another. In each of its ticks,
every spot within 10 of the hare is left one layer deeper than before the skid, or at the oldest.
Nothing more than 21 spots away changes. In play only a skid changes the page, nothing scraped comes
back, and no layer's writing changes.

**Newly exposed ink never traps the hare.** The hare never overlaps ink that shows. Each tick of a
skid, each hop and the Undo of a skid leave it at the nearest place that's neither in ink nor a
trap. If there's none within 60 spots, adding the distances across and down, it goes to its start.
It's never shut off from its start, so it never gets under a line that all three layers have right
across the page. These proofs ignore gravity. That the start has no ink is checked as each run
begins.

**Reaching the initial takes pieces of all three layers.** Those pieces are the colors. A leaf is
won exactly when the hare overlaps the initial with all three. A color is gathered exactly when it's
within 6 spots of the hare and its layer has shown there, and no tick takes one away.

**Undo takes back a skid or a fresh start.** Undoing the latest skid brings back the page, the count
and the bookmark from just before it, with the hare at rest at its footing of that moment, unless
that's a trap. Undoing a fresh start brings back the whole run, but a run with no skid and no color
gives Undo no step, even if it has a bookmark. No tick but a skid's first adds a step, and a win
clears them all. Turning a leaf loses or changes no run in that tab. The leaf that you turn from
keeps its steps, and at most three closed leaves have any.

**The bookmark keeps your place, and costs nothing.** It's laid at the hare's place just when the
leaf is unwon and the hare stands or runs on ink or the page's edge. The hare hops just when there's
a bookmark and the leaf is unwon, whatever it was doing. It's then at rest at the bookmark, unless
that's in ink or a trap. Neither act changes the page, the count, the colors or Undo's steps. No hop
or tick moves the bookmark, and its ribbon isn't solid.

**The guide plays fair, and changes nothing of yours.** Its hare moves by your hare's rules, and its
keys change at most ten times a second. It stops just when it gathers a color or wins, and nothing
changes while it's stopped. Pressing Guide while it's moving does nothing. Your run and its Undo
stay as they were, even if it's Undo, Start afresh, Bookmark or "Hop back" that ends the guide.

**The route is the hare's own.** It begins at the hare's start, and ends less than 3 spots from the
hare. A tick adds only the hare's place, and Undo adds nothing unless the hare has to be moved out
of a trap. A hop adds a break and the place where it ends, and no tick adds or removes a break.

**A run that comes back is one that you really had.** One that's read back undamaged has its wear,
count and bookmark, with the hare at rest at its footing, unless that's a trap. Whatever is stored,
the hare that comes back isn't in ink or shut off, and it has 12 spots of room or is at its start.
If a leaf is played before its stored run can be read, the run with more skids stays, and a tie goes
to the stored one. But a win stands.

**Pictures and unread runs are guarded.** Only the code that keeps a picture and the code that
throws one away write to the album, and the second is only called after a yes. Every write or
removal of a run is checked against a list of the leaves that are still unread, and none gets past
that check. These proofs rely on Stet's experimental model of a page.

## What is only tested

That each key and button reaches its rule, and that the page shows and stores the answer, is only
tested. So is everything in this section.

### The hare and the leaves

- How fast and far the hare runs, jumps, climbs and slides is only tested. So are when a skid is
  allowed, its frayed edge, and that the higher of two equally near places is chosen.
- The leaves are H, A, R and E, and then the other letters in order. Each has its own title,
  initial, blue figure and way up, and is the same for every player. Checksums pin its ink, since
  stored runs are laid over that.
- Each fresh leaf can be won in its par, by the guide within a minute and by a player who presses
  the same keys. Nothing shows that a worn leaf can still be won.
- After the first four, pars run from 3 to 10, and the gentlest come first. Each is the fewest skids
  that a search found without hops, so it may yet be beaten. H, A and R have pars of 6, 4 and 9,
  though each can be won in 3.
- The way up crosses two bands that are taller than a jump, one with only red ink and one with only
  blue. It needn't use black ink, since that layer's gold is enough.
- Each start has 12 spots of room. All three layers have a line along the foot, and the oldest ink
  shuts off no roomy space but the strip under it.
- There's no pit, from which the hare can't get to an end of the floor. A way out is found from each
  resting place that isn't a trap, on four worn pages of each leaf.

### The canvas and the picture

- The canvas paints the ink that's solid, though a hairline is solid for a whole spot's width.
  Samples are read back on all 26 leaves after skids, a fresh start, each Undo and a turn, and
  during a look at a layer. They leave out skin that's beside ink or in the stained margin. Torn
  edges, and the guide's keys, coat and dots, are only read on the first leaf.
- A picture has the worn page, the hare and the initial's three colors, and no ribbon. It's dotted
  all along the route and nowhere else, and the dots run together where the hare passed many times.
  Over 100,000 spots of each leaf's picture are compared, but not its caption or its letter's shape.
  That a hop has no dots is only read on The Bell Tower and The Castle.
- The won page is as smooth after an hour's run as after a short one. That's tried on The Castle.
- If the browser's graphics are reset, the page is painted again at the next frame. Each new picture
  is checked for holes, and is made again until it has none. That's tried on The Bell Tower.

### Undo, the bookmark and the guide

- Undo goes back through 40 steps in order. The four leaves that were most recently open, counting
  the open one, each keep their own steps.
- Each leaf has its own bookmark, and a fresh start clears it. In the air, a climb or a skid, B says
  "Stand on ink to lay the bookmark." That lasts three seconds, unless the bookmark is laid, the
  leaf is won or another note comes first.
- B and H end a look at a layer, and then act. H ends one even with no bookmark, when its button is
  disabled. After a win both buttons are disabled, and neither key ends a look.
- The guide plays a fresh copy of the open leaf at normal speed, always from the start. Its keys
  show at the foot of the page, and its route is dotted behind it. The count and the colors are the
  guide's, and a narrow window follows it. At the initial, pressing Guide ends it.
- Escape, "Back to my run", Undo, Start afresh, Bookmark and "Hop back" end the guide and do nothing
  else, so their buttons are enabled even with no step or bookmark. Moving, looking at a layer or
  choosing a leaf ends it, and then acts as usual.
- Nothing is stored for the guide, and its win makes no picture and wins no leaf. If you call it
  just after your own win, your picture goes to the album without its dialog.

### The advice, the contents and the album

- While an unwon run has 12 skids or more, the advice ends with "If there's no way up left, undo or
  start afresh." That goes only by the count, and it's set smaller so that nothing moves. The notes
  on a layer, a skid without speed and a bookmark without ink take the advice's place for a while.
  After a win, the advice is to look at the blue diagrams.
- A win's dialog says that its skids are par or under par, or else how few it can be done in. "Turn
  the leaf" follows the book's order, and isn't offered after Z. Once the album has a picture of all
  26, the dialog's title is "From A to Z, every initial is painted".
- Contents lists each leaf's letter, title and par, and the fewest skids among its pictures. It says
  "under way" if the leaf's unfinished run has a skid or a color. Your run, or the guide, waits
  while the list is open.
- The album opens at its top, with the newest picture, and Close stays in view as it scrolls. The
  picture that's thrown away is the one that you were asked about. If the browser has no room for a
  picture, the album says so, and holds it until the tab closes.

### Keys and touch

- Z, R, M, G, B and H go by what a key types, in either case, and such a key never runs, jumps or
  skids. A letter of another alphabet counts as the one in its place on a US keyboard. WASD goes by
  where the keys are, and so do the top row's 1, 2 and 3, with or without Shift.
- Every button is whole in a window from 320 pixels wide. It acts once for each tap, whether or not
  a rocker is held. A finger that scrolls, slides off it or moves more than 15 pixels presses
  nothing.
- On a touch screen, notices show at the top of the window, clear of the rockers.

### Stored runs

- Each leaf's unfinished run outlasts a reload, a closed tab or a crash, and the game opens on the
  leaf that was last turned to or played on. The last two seconds may be lost, and so are Undo's
  steps. An Undo or a fresh start is remembered, and a leaf that was won opens fresh.
- With two tabs, each leaf keeps its latest change, and a tab that's merely open overwrites nothing.
- A damaged run opens as a fresh leaf, and the others are unaffected. Damage is found by a checksum,
  which is tried on one run that's cut short at every length and has each bit changed in turn. A run
  that an early version stored still opens.
- If a run can't be stored, play goes on and the page keeps trying. The browser asks before you
  leave only if a picture or a run with a skid or a color isn't stored, or a run couldn't be
  forgotten. It doesn't ask about a bookmark alone.
- If the stored runs can't be read within three seconds, or storage fails as the page opens, play
  begins on a fresh leaf. The page says once, "Your stored runs can't be read yet.", and keeps
  trying, as the album does. A leaf stays on the unread list until its own run has been read, and
  nothing is stored for it meanwhile.
- Once they're read, the game turns to the leaf that was last open, unless you've played or chosen a
  leaf meanwhile. A run that gives way to the stored one takes Undo's steps with it. A win meanwhile
  counts even if you've started afresh since.

The sound is played in tests, but nobody has listened to it. Whether a figure can be known from its
title was judged by eye.

## Limits

- Start afresh doesn't ask first. Its Undo is gone after a reload, or after a look at four other
  leaves, so one stray R can lose a run for good.
- On Colemak the key in S's place starts afresh, and on a French keyboard the one in W's place
  undoes a skid. An Undo can't be redone.
- A skid from the bookmark can take its ground away. The ribbon then hangs in the air, and a hare
  that hops to it falls.
- A tab reads a leaf's run when it first turns to that leaf. So one key in an old tab can replace
  whatever another tab has done there since, with no warning.
- A win erases the leaf's stored run even if there's no room for its picture, so a crash can then
  lose both.
- A picture that had no room isn't stored later, when there is room. Download it before you leave.
- A win's dialog waits while storage is busy.
- A leaf whose stored run can never be read stores nothing until the site's data is cleared.

## Working on it

    stet run --watch     # serves it, and builds it again after each change
    stet prove           # proves the claims
    stet test --scripts  # runs the tests, and needs Chromium and Python 3
    slow/at_length.sh    # tries an hour's run, an emulated GPU, and more faults of storage
    stet release         # writes the site to site/dist

The code is all in site/src. There a *color* is what the hare gathers, a *route* is the path that it
took, and a *solution* is the keys that win a leaf.

| Part | Files |
|-|-|
| The rules | parchment, body, hare, hidden_ink, swath, enclosure, mainland, refuge, game, history, open_leaf and closed_leaves |
| The leaves | book lists them, each has a file in leaves/, and pen, script, diagram, figure and leaf draw their ink |
| The guide | guide plays the keys in solutions |
| The state | runs, session, keyboard, controls, taps, commands and album |
| Stored runs | keeper reads and writes them, prevailing says which run stays, shelf has their files, and packing has their bytes |
| The views | app, stage, panel, pad, guide_bar, contents, finish, frame and gallery |
| The drawing | art/ |
| The tests' helpers | play.tests drives the page, canvas.tests and paint.tests read its pixels, and solutions.tests plays by the rules alone |

The scripts in test/ do what a page test can't, such as pressing the keys of other keyboards,
killing the browser, breaking its storage or resetting its graphics.

A change to the hare's movement or to a leaf's ink needs new solutions, and new pars in book.stet.
The search that found them isn't in this project. Such a change may also need new keys in the tests
of bookmark, contents, finish, foot, keeper, portrait and solutions, and new checksums in
book.tests. A change to the look of ink or skin may need new limits in paint.tests.

The page uses Stet's look, dialogs, toasts, shortcuts, list_keys, icons, undo and zoomable. The keys
that move the hare don't go through widgets/shortcuts, which hears presses but not keys that are
held. The canvas isn't in extra/zoomable, whose arrow keys and dragging would fight the game's own.
The contents aren't in extra/data_table, since they're buttons in the book's order, with nothing to
sort or filter, and flow into columns so that a wide window shows all 26.
