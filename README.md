# Skidding Through the Parchment

A game on a 2D canvas. A small inked hare runs along lines of invented handwriting, on a page that
has been written three times. Each skid scrapes off a layer: under the black lines are red columns,
and under those are blue diagrams. Gather a color from each layer, and carry all three to the
decorated initial. The worn page, with your route dotted across it, is then kept in an album in
your browser. There are four leaves.

| Keys | |
|-|-|
| ← → or A D | Run. Push against ink to climb it |
| ↑, W or Space | Jump, higher if it's held |
| ↓ or S | Skid, after a run-up, while climbing, or once in each leap |
| 1 2 3 | Pause, and look at one layer by itself |
| Z, R, M | Undo (up to 40 steps), start afresh, sound on or off |

A touch screen gets a rocker for each thumb, and every button is whole in a window from 320 pixels
wide. A run that isn't finished is lost on a reload.

It's written in Stet, whose pages are experimental. It has only been tried in Chromium.

    stet run --watch    # serves it at http://127.0.0.1:8080
    stet prove
    stet test           # needs Node 22.15 or later, and Chromium
    stet release        # writes the site to site/dist

## The rules, and how they're checked

The page is a grid of 540 by 360 spots, and the hare is a square of 11 by 11.

**Every spot shows exactly one layer, and only its visible ink is solid.**
- The page's type holds one layer for each spot. It's proved that the hare fits in a place exactly
  when that's on the page, and none of its spots has ink in the layer that shows.
- That the canvas paints the same is only tested, by reading back spots of a worn page. The paint
  and the solid spots come from the same pen strokes, but a hairline is solid for a whole spot's
  width.

**A skid removes at most one layer from each spot it crosses, and the oldest never wears away.**
- It's proved that no spot is ever more than one layer deeper than when the latest skid began, and
  that a new skid can't begin during one. It's also proved that in play only a skid changes the
  page, that nothing scraped comes back, and that no layer's writing changes. Scraping the oldest
  layer leaves the oldest.
- Which spots a skid crosses is only tested. So is Undo, which goes back to an earlier page.

**Newly exposed ink never traps the hare inside it.** A place is a trap if the hare can't get 12
spots from it without scraping. It's also a trap, however roomy, if it's shut off from the hare's
start by the page's edges and ink that can't be scraped away. That's ink in the layer that shows,
and in every layer beneath. A skid or an Undo moves the hare out of ink or a trap to the nearest
place that's neither, or to its start if there's none within 60 spots.
- It's proved that the hare never overlaps ink that shows, whatever is pressed. That no layer has
  ink at its start is checked as each run begins.
- It's proved that no move, skid or Undo leaves the hare shut off from its start, and so that it's
  never under a rule that all three layers have right across the page. That each leaf has such a
  rule at its foot is only tested. So is the function that says which ink can't be scraped away,
  which the proof and the search share.
- That proof ignores gravity. It's only tested that the oldest ink makes no pit on any leaf, and no
  roomy cage but the strip under the rule.
- It's proved that whenever the page changes, the hare is left at its start or in a place that has
  passed the search for 12 spots of room. That search, and that the place is the nearest, are only
  tested.

**Reaching the initial takes pieces of all three layers.**
- It's proved that a leaf is won exactly when the hare is at the initial with all three colors, and
  that a color is never gathered while its layer is buried there. What counts as touching a color or
  the initial is only tested.
- It's only tested that each leaf can be won, and that the way up crosses two bands that are taller
  than a jump: one with only red ink, and one with only blue.

Running, jumping and climbing, the keys, touch, the layout, the advice and the album are only
tested. It's proved that the album's code for throwing a picture away is only called after a yes, by
Stet's experimental model of a page. The saved picture's name and size are tested, but its pixels
were only looked at. The sound is played in tests, but nobody has listened to it.

## Where the brief was open

- "Pieces of all three layers" could mean things to gather or ink to stand on, so here it's both.
- Buried ink doesn't show through, since a spot shows one layer. Old worn patches, the glints of
  buried colors, and looking at one layer are the clues.
- The page's edges stop the hare, and all three layers have a rule along the foot, so it can't fall
  off.
- Scraping away too much can leave no way up. Undo and starting afresh are for that.

## The code

It's all in site/src.

| | |
|-|-|
| The rules | parchment, body, hare, swath, enclosure, mainland, refuge and game |
| The leaves | pen, script, diagram, leaf and book |
| The state | session, controls, commands and album |
| The views | app, stage, panel, pad, finish, frame and gallery |
| The drawing | art/ |

routes.tests has a winning route for each leaf. The rules' tests play them all, and the page's tests
play the first. A change to the hare's movement or to a leaf's ink needs new routes, and a new par
in book.stet. It may need new keys in foot.tests too.

The page uses Stet's look, dialogs, toasts, shortcuts, icons, undo and zoomable. The keys that move
the hare don't go through widgets/shortcuts, which hears presses but not keys that are held. The
canvas isn't in extra/zoomable, whose arrow keys and dragging would fight the game's own.
