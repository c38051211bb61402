# Reviews

Bugs 1 to 5 have since been mended. The questions for the owner are still open.

## 2027-01-09, at cbea3d3

I tried the built site in headless Chromium, and no real phone or other browser:
- Bookmarks and hops with Undo, a fresh start, the guide, a look at a layer and a win. A fresh start
  just after a win, and its Undo. Keys pressed in the win's dialog. A win after 600 hops and a reload.
- Two tabs, a killed browser, runs on all 26 leaves, and storage that's slow, failing or full.
- Five sizes of touch screen, with one finger and two, and a reset of the browser's graphics.
- The proved rules, by five minutes of random play on each leaf, with hops, Undo and stored runs.
  They held.

### Bugs, worst first

**1. A stored run is lost if storage is slow, or fails once, as the page opens.**
- Input: skid three times on The Wheel of the Heavens, and wait two seconds. Keep the storage busy for
  six seconds, as a slow disk would. I did that from a second tab of the same site, with a
  `readwrite` transaction on the IndexedDB database `stet-files/`. Reload, and tap → once as soon as
  the page shows. Wait seven seconds, and reload again.
- Right: "3 skids". README.md says that a run outlasts a reload, and that only the last two seconds
  may be lost. This run wasn't damaged, and nobody started afresh.
- Seen: after three seconds the page showed a fresh leaf, with no word that it was still reading.
  After the tap it stayed at "0 skids" with Undo disabled, and didn't ask before leaving. The next
  reload had "0 skids" and no bookmark, so the run was gone for good. Without the tap, or with a
  delay of two seconds, the run came back.
- A run was lost in the same way when `indexedDB.open` threw during the page's first second, and
  worked after that.

**2. After the browser's graphics are reset, the page is invisible, and a win keeps a picture
without it.**
- Input: open The Bell Tower in a Chromium that draws canvases on the GPU (`--enable-gpu
  --use-angle=swiftshader --enable-unsafe-swiftshader --ignore-gpu-blocklist
  --enable-gpu-rasterization`). Send DevTools' `Browser.crashGpuProcess`, which stands for a graphics
  driver's reset. Wait ten seconds, and play the leaf's route.
- Right: the page shows again once the browser has restored its canvases, which it did. SPEC.md says
  that every spot shows a layer, that only visible ink is solid, and that the worn page is kept as a
  picture.
- Seen: the hare, the colors and the initial were drawn on bare brown, with no skin or ink, and the
  hare ran on ink that couldn't be seen. R and 3 didn't bring the page back, though another leaf was
  drawn properly. The win said "The page is kept in your album.", but its picture had just the
  initial, the route, the hare and the caption.

**3. On a touch screen, Bookmark and "Hop back" do nothing while a thumb is on a rocker.**
- Input: in a touch window of 390 by 844, hold the → rocker on a fresh leaf. While the hare runs along
  its line, tap Bookmark with a second finger. I sent the touches by `Input.dispatchTouchEvent`.
- Right: a ribbon is laid. README.md says that it's laid "where the hare stands or runs", and that
  "Hop back" works "whatever it was doing". The ticket asks that both work in a touch window.
- Seen: no ribbon and no advice, and "Hop back" stayed disabled. That was so at all five sizes. With a
  bookmark laid, "Hop back" ignores such a tap too, and so does Undo. Bookmark and Undo worked once
  the thumb was lifted.

### For the owner to decide

README.md names each of these, and each can cost a player something.
- **One key in an old tab replaces a newer run.** One tab had the Wheel at 1 skid, and a second tab
  played on to 5. Pressing B in the first left 1 skid stored, with no warning. Should a tab take up
  the newer run before it plays on?
- **One stray R can lose a run for good.** It doesn't ask, and its Undo is gone after a reload, or
  after a look at four other leaves. Should the run before a fresh start be stored too?
- **A win with no room for its picture still erases the stored run.** The dialog warns, and the
  browser asks before leaving. But after a crash, The Bell Tower had neither its picture nor its
  run. Should the run stay until the picture is stored?
- **A skid from the bookmark can take its ground away.** On a fresh Wheel, run right for 0.7 seconds,
  press B and skid. The ribbon then hangs in the air, and a hop drops the hare to the line below.
  The ticket's aim was to keep one's place. Is that drop wanted?

## 2027-01-09, second review, at 181719b

The code is the same, so the three bugs above are still open. I looked elsewhere, again only in
headless Chromium. These showed nothing wrong, but for the two bugs below:
- The whole book in order by "Turn the leaf", to "From A to Z". An album of 100 pictures. Download,
  and Throw away. Arabic, Persian and Thai locales.
- Runs of up to an hour, reloaded and then won.
- Going Back to a page that the browser had cached, and a frozen tab, while another tab played some
  other leaf. The site's data cleared during play, and `localStorage` refused.
- Keys pressed or let go in Contents and the album. A rocker held through a win or a turn of the
  phone, or dragged off by a mouse. The win's dialog at 320 by 568, and at 844 by 390.
- On each leaf, eight skids mixed with hops, looks and the guide, and then four Undos. Each Undo gave
  back the worn page pixel for pixel.
- Solid ink hidden under an initial, of which no leaf has any. Pits, on 312 more worn pages. The
  search gave up once on The Jug, with the hare back on the floor, and found no pit with ten times
  the moves.

### Bugs, worst first

Neither lost a run or a picture.

**4. The album opens partway down, with the newest pictures out of sight.**
- Input: win the first 16 leaves, and press Album in a window of 1280 by 800, or a touch window of
  390 by 844.
- Right: it opens at its top, where its title and the picture that was just won are. It does that
  with three pictures.
- Seen: the wide window showed pictures 7 to 16, counting from the newest. Three tries in the touch
  window showed 8 to 11, 13 to 16 and 9 to 12. Neither the title nor Close was in view. At 390 wide,
  the newest is already out of sight with six pictures. With all 26, the wide window opens at the
  16th.

**5. After a long run, the won page crawls until you leave it or start afresh.**
- Input: on a fresh Castle at 1280 by 800, press B. Run and jump about at random for 20 minutes
  without a skid, pressing H once a minute. Press H, and play the leaf's route. I sped up the 20
  minutes, and timed the win in real frames.
- Right: the won page is as smooth as play was, at 60 frames a second. It is after a short run.
- Seen: 7 frames a second, both under the dialog and after it was closed. R brought back 60.

  | Before the win | Frames a second | A click on Close took |
  |-|-|-|
  | Just the route | 60 | 0.1 s |
  | 10 minutes at random | 15 | 0.3 s |
  | 20 minutes at random | 7 | 0.5 s |
  | An hour at random | 2 | 1.5 s |
  | 20 minutes of ← and →, three seconds each | 1 | 3.2 s |

- The dialog came up to 10 seconds after those wins, where 3 is usual. Once, after the 10 minutes,
  the picture took 8 seconds to reach the album.
- Those times are with no GPU. With an emulated one, the 10 minutes made a frame six to ten times
  slower. A real one may suffer less.

### For the owner to decide

README.md names both of these.
- **A picture that had no room isn't kept once there's room.** With storage full, I won The Bell
  Tower, and threw three older pictures away. The next win was kept, but The Bell Tower's picture
  still wasn't, and a new tab didn't have it. The album does go on warning about it. Should it be
  tried again, as a run is?
- **On two keyboards, a key of WASD takes work away.** On Colemak, the key in S's place starts
  afresh, and on a French keyboard the one in W's place undoes a skid. Neither asks, and an Undo
  can't be redone. The other three keys still move the hare, which invites the mistake. Should WASD
  be off on those keyboards?
