# Skidding Through the Parchment

A game on a 2D canvas. A small inked hare runs along lines of invented handwriting, on a page that
has been written three times. Each skid scrapes off a layer: under the black lines are red columns,
and under those are blue diagrams. Gather a color from each layer, and carry all three to the
decorated initial. The worn page, with your route dotted across it, is then kept in an album in
your browser. If the browser has no room, the album says so, and holds it until the tab closes.
The album opens at its top, with the newest picture, and Close stays in view as it scrolls.
There's a leaf for each letter, and a guide to every leaf.

| Keys | |
|-|-|
| ← → or A D | Run. Push against ink to climb it |
| ↑, W or Space | Jump, higher if it's held |
| ↓ or S | Skid, after a run-up, while climbing, or once in each leap |
| 1 2 3 | Pause, and look at one layer by itself |
| Z, R, M | Undo (up to 40 steps), start afresh, sound on or off |
| B, H | Lay the bookmark, and hop back to it |
| G, Escape | Watch the guide or let it go on, and go back to your run |

Z, R, M, G, B and H go by what a key types, in either case, and such a key never runs, jumps or
skids. A letter of another alphabet counts as the one in its place on a US keyboard. WASD goes by
where the keys are, and so do the top row's 1, 2 and 3, with or without Shift.

A touch screen gets a rocker for each thumb, and every button is whole in a window from 320 pixels
wide. A button acts once for each tap, whether or not a rocker is held. A finger that scrolls, slides
off it or moves more than 15 pixels presses nothing.

While an unwon run has 12 skids or more, the advice ends with "If there's no way up left, undo or
start afresh." That goes only by the count. The game doesn't work out whether a way is left. The
advice is then set smaller, so that nothing moves. The notes on a studied layer, a skid without
speed and a bookmark without ink still take its place for a while. After a win, the advice is to
look at the blue diagrams.

If the browser's graphics are reset, the page is painted again at the next frame. A picture that the
reset has spoiled is never kept. It's made again, for as long as that takes.

It's written in Stet, whose pages are experimental. It has only been tried in Chromium.

    stet run --watch    # serves it at http://127.0.0.1:8080
    stet prove
    stet test --scripts # needs Node 22.15 or later, Chromium and Python 3
    slow/at_length.sh   # an hour's run, an emulated GPU, and more faults of storage
    stet release        # writes the site to site/dist

## Limits

- Start afresh doesn't ask first. Its Undo is gone after a reload, or after a look at four other
  leaves, so one stray R can lose a run for good.
- A run that has a bookmark, but no skid and no color, gives Undo no step when you start afresh.
  Nor does the browser ask before leaving when only a bookmark couldn't be stored.
- A skid from the bookmark can take its ground away. The ribbon then hangs in the air.
- On Colemak the key in S's place starts afresh, and on a French keyboard the one in W's place
  undoes a skid. Neither asks first, and an Undo can't be redone.
- One key in an old tab can replace a newer run from another tab, with no warning.
- A win erases the leaf's stored run, even if there's no room for its picture. That picture isn't
  tried again once there's room.
- A win's dialog waits while storage is busy.
- A leaf whose stored run can never be read stores nothing until the site's data is cleared.

## The book

- There are 26 leaves: H, A, R and E, and then the other letters in order. Each has its own title,
  initial, blue figure and way up, and is the same for every player.
- After the first four, pars run from 3 to 10, and the gentlest come first. Each is the fewest skids
  that a search found without hops, so it may yet be beaten. H, A and R keep their pars of 6, 4 and
  9, though each can be won in 3.
- A win's verdict says that its skids are par or under par, or else how few it can be done in.
- "Turn the leaf" follows the book's order, and isn't offered after Z. Once the album has a picture
  of all 26, a win's title is "From A to Z, every initial is painted".
- Contents lists every leaf with its letter, title and par. It shows the fewest skids among the
  leaf's pictures, and "under way" if its unfinished run has a skid or a color. Your run, or the
  guide, waits while the list is open.
- Every leaf keeps its run. Only the four that were most recently open keep Undo's steps, and the
  open one is one of those four.

## The bookmark

- Bookmark lays a ribbon where the hare stands or runs, or moves it there. In the air, a climb or a
  skid, the advice says "Stand on ink to lay the bookmark." instead. That lasts three seconds,
  unless the bookmark is laid, the leaf is won or another note comes first.
- "Hop back" puts the hare at rest at the ribbon, whatever it was doing. If a skid has since put ink
  there, or the place is a trap, the hare goes to the nearest free place, as after an Undo. If the
  ground has been scraped away, it falls. The ribbon stays where it was laid.
- Neither scrapes, counts a skid, loses a color, gives Undo a step or makes a leaf "under way". A
  color that was gathered in the leap before a hop is kept, even by a reload.
- The dotted route breaks off at a hop. The ribbon isn't solid, and isn't in the picture.
- The bookmark is part of the run. A fresh start clears it, Undo puts it back as it was, and each
  leaf keeps its own.
- Both end a look at a layer, and then act. After a win they're disabled, and don't end a look.

## The guide

- Guide sets your run aside, and a green hare plays a fresh copy of the open leaf. It goes at normal
  speed and by your hare's rules, changes its keys at most ten times a second, and wins in par
  skids within a minute.
- Its keys show at the foot of the page, and its route is dotted behind it. The count of skids and
  the colors are the guide's, and a narrow window follows it.
- It stops at each color until Guide is pressed again, and at the initial, where a press ends it. A
  press while it's moving does nothing.
- Escape, "Back to my run", Undo, Start afresh, Bookmark and "Hop back" each end it, and do nothing
  else, so Undo and "Hop back" are enabled even with no step or bookmark. Moving, looking at a layer
  or choosing a leaf ends it, and then acts as usual. The next guide begins from the start.
- Watching it changes no run, Undo step, picture or won leaf. If you call it just after a win,
  you've moved on, so the picture goes to the album without its dialog.

## Unfinished runs

A run outlasts a reload, a closed tab or a crash.
- The game opens on the leaf that was last turned to or played on. Each leaf has its worn page,
  count of skids, colors, bookmark and route, and the hare at rest where it last stood or skidded.
  The end of a hop counts as standing.
- The last two seconds may be lost, and so are Undo's steps and any leap, fall or climb that was
  under way. An Undo or a fresh start is remembered, and a leaf that was won opens fresh.
- With two tabs, each leaf keeps its latest change. A tab that's merely open overwrites nothing. A
  tab reads a leaf's run when it first turns to that leaf, so playing on there replaces whatever
  another tab has done since.
- A stored run that's damaged opens as a fresh leaf, and the other leaves are unaffected.
- Where the browser can't store a run, play goes on, and it keeps trying. It asks before leaving
  only when a picture couldn't be stored, or a run that has a skid or a color, or when it couldn't
  forget a run.

If the stored runs can't be read within three seconds, or storage fails as the page opens, play
begins on a fresh leaf. The page says once, "Your stored runs can't be read yet.", and keeps trying,
as the album does.
- **Once they're read, a leaf that you've played meanwhile keeps the run with more skids, and a tie
  goes to the stored one.** Undo's steps go with the run that gives way.
- A win meanwhile stands, as any win does. The leaf's stored run doesn't come back, even if you've
  started afresh since.
- If you haven't played or chosen a leaf meanwhile, the game then turns to the one that was last
  open.
- Nothing is stored for a leaf until its run has been read, so the browser asks before you leave a
  skid or a color there. If only one leaf's run can't be read, the others are unaffected.

## The rules, and how they're checked

The page is a grid of 540 by 360 spots, and the hare is a square of 11 by 11. Play goes in ticks, 60
to a second. A hare that's put "at rest" has no speed, but it still falls if there's no ink under it.

The proofs are about the rules, and cover calls that return. That each key and button reaches its
rule, and that the page shows and stores the answer, is only tested.

**Every spot shows exactly one layer, and only its visible ink is solid.**
- The page's type holds one layer for each spot. It's proved that the hare fits in a place exactly
  when that's on the page, and none of its spots has ink in the layer that shows.
- It's proved that running, jumping, climbing and sliding never take the hare out of a space
  that's closed off by ink that shows, however thin. Being moved out of new ink or a trap may.
- It's proved that hidden ink doesn't change how the hare moves, or whether a skid begins. It does
  count in deciding what's a trap, as the third rule says.
- That the canvas paints the solid ink is only tested, by reading back samples of each layer's ink
  and skin. That's done on all 26 leaves: after skids, a fresh start, each Undo, turning back to a
  worn leaf, and while a layer is studied. The samples leave out skin that's beside ink or in the
  stained margin, and the torn edges of layers are only read on the first leaf. The paint and the
  solid spots come from the same pen strokes, but a hairline is solid for a whole spot's width.
- That the page outlasts a reset of the browser's graphics is only tested, on The Bell Tower: by
  real resets, and by wiping canvases at random. Each new picture is checked for holes as it's made.

**A skid removes at most one layer from each spot it crosses, and the oldest never wears away.**
- It's proved that no spot is ever more than one layer deeper than when the latest skid began, and
  that a new skid can't begin during one. It's also proved that in play only a skid changes the
  page, that nothing scraped comes back, and that no layer's writing changes. Scraping the oldest
  layer leaves the oldest.
- It's proved that a skid begins, and is counted, just when it's pressed and allowed. In each of its
  ticks, every spot within 10 of the hare is left one layer deeper than before the skid, or at the
  oldest. Nothing more than 21 spots away changes.
- When a skid is allowed, how far it slides, and the frayed edge between those two distances are
  only tested.

**Newly exposed ink never traps the hare inside it.** A place is a trap if the hare can't get 12
spots from it without scraping. It's also a trap, however roomy, if it's shut off from the hare's
start by the page's edges and lasting ink. Ink is lasting where the layer that shows and every layer
beneath it all have ink, so that no skid can clear the spot.
- It's proved that the hare never overlaps ink that shows, whatever is pressed. That no layer has
  ink at its start is checked as each run begins.
- It's proved that each tick of a skid, each hop and the Undo of a skid leave the hare at the
  nearest place that's neither in ink nor a trap. If there's none within 60 spots, adding the
  distances across and down, it goes to its start. It's only tested that each leaf's start has 12
  spots of room, and that the higher of two equally near places is chosen.
- It's proved that no move, skid, hop or Undo leaves the hare shut off from its start. So it never
  gets under a line that all three layers have right across the page. That each leaf has such a line
  at its foot is only tested.
- It's proved that lasting ink stays solid through any skid, and that any other spot is bare of ink
  now, or after one or two skids.
- Those proofs ignore gravity. That there's no pit, from which the hare can't get to an end of the
  floor, is only tested. A way out is found from each resting place that isn't a trap, on four pages
  of each leaf: two that are partly worn by random skids, the solution's, and one that's worn
  right through. It's also only tested that the oldest ink shuts off no roomy space but the strip
  under the line at the foot.

**Reaching the initial takes pieces of all three layers.**
- It's proved that a leaf is won exactly when the hare overlaps the initial with all three colors.
  A color is gathered exactly when it's within 6 spots of the hare and its layer has shown there,
  and no tick takes one away.
- It's only tested that each fresh leaf can be won, and that the way up crosses two bands that are
  taller than a jump: one with only red ink, and one with only blue. Nothing shows that a worn leaf
  can still be won.

**Undo takes back a skid or a fresh start.**
- It's proved that undoing the latest skid brings back the page, the count of skids and the bookmark
  as they were just before it. The leap, fall or climb that led to the skid goes too: the colors and
  the route are as they were when the hare last stood or skidded, and it's at rest there, unless
  that's a trap.
- It's proved that a fresh start adds a step just when the run had a skid or a color, and that
  Undo then brings back the whole run. No tick but a skid's first adds a step, and a win clears them
  all.
- It's proved that turning a leaf loses or changes no run in that tab, and that the leaf you turn
  from keeps Undo's steps. At most three leaves besides the open one have any.
- It's only tested that Undo goes on back through 40 steps in order, that those three leaves are the
  latest, and that each gets its own steps back when you return to it.

**The bookmark keeps your place, and costs nothing.**
- It's proved that it's laid just when the leaf is unwon and the hare is on its feet, with ink or
  the page's edge right under it. It's laid at the hare's place, and nothing else changes.
- It's proved that the hare hops just when there's a bookmark and the leaf is unwon. It's then at
  rest at the bookmark, unless that's in ink or a trap. The page, the count of skids, the colors and
  the bookmark stay as they were, and neither a hop nor laying the bookmark changes Undo's steps.
- It's proved that no tick moves the bookmark, and that a tick is the same with it as without. So
  the ribbon isn't solid.
- Where the ribbon is drawn, that the picture has none, and that it doesn't make a leaf "under way"
  are only tested. So are its keys, its note, and what it does to a look at a layer.

**Watching the guide changes nothing of yours.**
- It's proved that the open leaf's run and its Undo stay just as they were when a guide begins,
  plays, goes on or ends, even if it's Undo, Start afresh, Bookmark or "Hop back" that ends it.
- That nothing is stored for it, and that its win makes no picture and wins no leaf, is only tested.

**Every leaf can be won in its par, by pressing the keys that its guide shows.**
- It's proved that the guide's hare moves by the same rules as yours, and that its keys change at
  most ten times a second. It's also proved that it stops just when it gathers a color or wins, that
  nothing changes while it's stopped, and that pressing Guide does nothing while it's moving.
- The win itself is only tested, and so is that those keys do the same for you as for the guide. On
  each of the 26 leaves the guide wins at par within a minute, and so does a player who presses its
  keys. The keys, coat and dots that the page shows are only read back on the first leaf.

**The worn page is kept as a picture of the route.**
- It's proved that the route always begins at the hare's start and ends less than 3 spots from the
  hare, and that a tick adds only the hare's own place to it. Undo adds nothing to it, unless the
  hare has to be moved out of a trap. A hop adds just the place where it ends, with a break before
  it, and no tick adds or removes a break.
- The picture is only tested. On each leaf, the album's copy is decoded after a reload, and over
  100,000 of its spots are compared with the worn page. It has to be dotted all along the route and
  nowhere else, and show the hare and the initial's three colors. Its caption and the shape
  of its letter aren't read. That a hop has no dots is only read on The Bell Tower and The Castle.
- That the won page is as smooth after a long run as after a short one is only tested, on The
  Castle, as is the picture of an hour's route. Where the hare has passed many times, the dots run
  together.
- It's proved that the album is only written by the code that keeps a picture and the code that
  throws one away, and that the second is only called after a yes. So storing or reading a run never
  removes or changes a picture. That's by Stet's experimental model of a page. That the picture
  which goes is the one you were asked about is only tested.

**A run that comes back is one that the player really had.**
- It's proved that a run which is read back undamaged has the wear, count of skids and bookmark that
  it was stored with. Its colors and route are as they were when the hare last stood or skidded, and
  the hare is at rest there, unless that's a trap.
- It's proved that whatever is stored, the hare that comes back isn't in ink or shut off from its
  start, and that it has 12 spots of room or is at its start.
- That H, A, R and E have the ink that they had, and that a run from before the other leaves and
  the bookmark still opens, is only tested.
- Damage is found by a checksum, which is only tested: on one run that's cut short at every length,
  and has each of its bits changed in turn.
- Every write or removal of a run is checked against a list of the leaves that are still unread.
  It's proved that none gets past that check, again by the experimental model of a page. That a leaf
  stays on the list until it's been read, and which run it then keeps, is only tested: by drawn play
  while storage is busy, refused or unreadable.
- That a run comes back at all isn't proved. When it's stored, read and replaced is only tested, with
  reloads, two tabs, storage that's full or never works, and a browser that's killed, even between a
  win and its picture.

Also only tested are how fast and far the hare runs, jumps and climbs, the keys, touch, the layout,
the advice, the contents, the question before a reload and the rest of the album. The sound is played
in tests, but nobody has listened to it. Whether a figure can be known from its title was judged by
eye.

## Where the brief was open

- "Pieces of all three layers" could mean things to gather or ink to stand on. Here it's a color
  from each layer, and the ink of both older ones. The way up needn't use black ink, since its gold
  is enough.
- Buried ink doesn't show through, since a spot shows one layer. Old worn patches, the glints of
  buried colors, and looking at one layer are the clues.
- The page's edges stop the hare, and all three layers have a rule along the foot, so it can't fall
  off.
- A roomy cage whose ink can be scraped is no trap, and the hare goes to its start when no free
  place is within 60 spots.

## The code

It's all in site/src. The scripts in test/ do what a page test can't, such as pressing the keys of
other keyboards, killing the browser, breaking its storage or resetting its graphics.

| | |
|-|-|
| The rules | parchment, body, hare, hidden_ink, swath, enclosure, mainland, refuge, game, history, open_leaf and closed_leaves |
| The leaves | book lists them, each has a file in leaves/, and pen, script, diagram, figure and leaf draw their ink |
| The guide | guide plays the keys in solutions |
| The state | session, keyboard, controls, taps, commands and album |
| Unfinished runs | packing has their bytes, shelf stores them, and keeper says when |
| The views | app, stage, panel, pad, guide_bar, contents, finish, frame and gallery |
| The drawing | art/ |

solutions.stet has a solution for each leaf. The guide plays them, and so do the tests of the
rules, the canvas and the picture. A change to the hare's movement or to a leaf's ink needs new
solutions, and a new par in book.stet. The search that found them isn't in this project. Such a change
may need new keys in the tests of book, bookmark, contents, finish, foot and keeper too, and new
halfway points in portrait.tests. A change to the colors of ink or skin may need new limits in
paint.tests.

The page uses Stet's look, dialogs, toasts, shortcuts, list_keys, icons, undo and zoomable. The keys
that move the hare don't go through widgets/shortcuts, which hears presses but not keys that are
held. The canvas isn't in extra/zoomable, whose arrow keys and dragging would fight the game's own.
The contents aren't in extra/data_table, since they're buttons in the book's order, with nothing to
sort or filter, and flow into columns so that a wide window shows all 26.
