# Reviews

## 2027-01-09, at cbea3d3

I tried the built site in headless Chromium, and no real phone or other browser:
- Bookmarks and hops with Undo, a fresh start, the guide, a look at a layer and a win. A fresh start
  just after a win, and its Undo. Keys pressed in the win's dialog. A win after 600 hops and a reload.
- Two tabs, a killed browser, runs on all 26 leaves, and storage that's slow, failing or full.
- Five sizes of touch screen, with one finger and two, and a reset of the browser's graphics.
- The proved rules, by five minutes of random play on each leaf, with hops, Undo and stored runs.
  They held.

### Bugs, worst first

**1. A stored run is lost if storage is slow, or fails once, as the page opens.**
- Input: skid three times on The Wheel of the Heavens, and wait two seconds. Keep the storage busy for
  six seconds, as a slow disk would. I did that from a second tab of the same site, with a
  `readwrite` transaction on the IndexedDB database `stet-files/`. Reload, and tap → once as soon as
  the page shows. Wait seven seconds, and reload again.
- Right: "3 skids". README.md says that a run outlasts a reload, and that only the last two seconds
  may be lost. This run wasn't damaged, and nobody started afresh.
- Seen: after three seconds the page showed a fresh leaf, with no word that it was still reading.
  After the tap it stayed at "0 skids" with Undo disabled, and didn't ask before leaving. The next
  reload had "0 skids" and no bookmark, so the run was gone for good. Without the tap, or with a
  delay of two seconds, the run came back.
- A run was lost in the same way when `indexedDB.open` threw during the page's first second, and
  worked after that.

**2. After the browser's graphics are reset, the page is invisible, and a win keeps a picture
without it.**
- Input: open The Bell Tower in a Chromium that draws canvases on the GPU (`--enable-gpu
  --use-angle=swiftshader --enable-unsafe-swiftshader --ignore-gpu-blocklist
  --enable-gpu-rasterization`). Send DevTools' `Browser.crashGpuProcess`, which stands for a graphics
  driver's reset. Wait ten seconds, and play the leaf's route.
- Right: the page shows again once the browser has restored its canvases, which it did. SPEC.md says
  that every spot shows a layer, that only visible ink is solid, and that the worn page is kept as a
  picture.
- Seen: the hare, the colors and the initial were drawn on bare brown, with no skin or ink, and the
  hare ran on ink that couldn't be seen. R and 3 didn't bring the page back, though another leaf was
  drawn properly. The win said "The page is kept in your album.", but its picture had just the
  initial, the route, the hare and the caption.

**3. On a touch screen, Bookmark and "Hop back" do nothing while a thumb is on a rocker.**
- Input: in a touch window of 390 by 844, hold the → rocker on a fresh leaf. While the hare runs along
  its line, tap Bookmark with a second finger. I sent the touches by `Input.dispatchTouchEvent`.
- Right: a ribbon is laid. README.md says that it's laid "where the hare stands or runs", and that
  "Hop back" works "whatever it was doing". The ticket asks that both work in a touch window.
- Seen: no ribbon and no advice, and "Hop back" stayed disabled. That was so at all five sizes. With a
  bookmark laid, "Hop back" ignores such a tap too, and so does Undo. Bookmark and Undo worked once
  the thumb was lifted.

### For the owner to decide

README.md names each of these, and each can cost a player something.
- **One key in an old tab replaces a newer run.** One tab had the Wheel at 1 skid, and a second tab
  played on to 5. Pressing B in the first left 1 skid stored, with no warning. Should a tab take up
  the newer run before it plays on?
- **One stray R can lose a run for good.** It doesn't ask, and its Undo is gone after a reload, or
  after a look at four other leaves. Should the run before a fresh start be stored too?
- **A win with no room for its picture still erases the stored run.** The dialog warns, and the
  browser asks before leaving. But after a crash, The Bell Tower had neither its picture nor its
  run. Should the run stay until the picture is stored?
- **A skid from the bookmark can take its ground away.** On a fresh Wheel, run right for 0.7 seconds,
  press B and skid. The ribbon then hangs in the air, and a hop drops the hare to the line below.
  The ticket's aim was to keep one's place. Is that drop wanted?
