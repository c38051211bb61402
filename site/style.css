@import "stet/look";

@palette { color: #d9a531; gray: warm }

:root {
  color-scheme: dark;
  --font-sans: "Iowan Old Style", "Palatino Linotype", Palatino, "Book Antiqua", Georgia, serif;
  --font-heading: var(--font-sans);
  --font-size: 16px;
  --radius: 4px;
  --cream: #f1e3c3;
  --faded: #bba886;
  --gold: #e0b04a;
  --edge: #4b3826;
  --verdigris: #35c9b0;
}

/* The page is as large as the window allows, with the panel beside it. */
.desk {
  --panel: 15rem;
  --below-page: 6.5rem;
  display: grid;
  grid-template:
    "lectern title" auto
    "lectern panel" auto / minmax(0, calc((100dvh - var(--below-page)) * 1.5)) var(--panel);
  gap: 1rem 1.5rem;
  place-content: center;
  min-height: 100dvh;
  padding: 1.25rem 1.25rem 0.75rem;
  color: var(--cream);
  background: radial-gradient(ellipse 75% 75% at 42% 48%, #3d2a1b, #17100b);
}

.title { grid-area: title; align-self: end }
.title h1 { font-size: 1.65rem; font-weight: 400; line-height: 1.1; letter-spacing: 0 }
.title h1::first-letter { color: #ee5a3c; font-size: 1.35em; font-weight: 700 }
.title p { margin-top: 0.5rem; color: var(--faded); font-size: 0.92rem; line-height: 1.35 }

/* A panel that's taller than the window doesn't push the page or the rockers out of it. */
.lectern { grid-area: lectern; align-self: center; position: sticky; bottom: 0.5rem }

#stage {
  display: block;
  width: 100%;
  aspect-ratio: 3 / 2;
  border-radius: 3px;
  outline: none;
  background: #2a1d13;
  box-shadow: 2px 3px 0 #b39a6a, 4px 6px 0 #85704a, 0 1rem 3rem #000a;
}

.caption {
  container-type: inline-size;
  display: flex;
  gap: 1.5rem;
  justify-content: space-between;
  min-height: 3.5rem;
  padding-top: 1.1rem;
}

.advice { font-size: 1.15rem; font-style: italic; line-height: 1.25 }
.tally { color: var(--faded); white-space: nowrap }

/* Long advice is set smaller, over an unseen copy of its first part, so that it moves nothing. */
.caption [data-room-for] { position: relative }
.caption [data-room-for]::before { content: attr(data-room-for); visibility: hidden }
.advice[data-room-for] { flex: 1 }
.tally[data-room-for] span { position: absolute; inset: 0 0 auto auto }

.advice[data-room-for] span {
  position: absolute;
  inset: 0 0 auto;
  font-size: var(--long-advice, clamp(0.72rem, 2.6cqw, 1rem));
  line-height: 1.12;
}

.page-foot { position: relative }

/* This lies over the strip under the page's rule, where no hare goes, and takes no room. */
.guide-bar {
  position: absolute;
  inset: -1.35rem 0 auto;
  display: flex;
  gap: 0.35rem;
  align-items: center;
  width: max-content;
  margin-inline: auto;
  padding: 0.15rem 0.15rem 0.15rem 0.25rem;
  border: 1px solid var(--verdigris);
  border-radius: 6px;
  background: #17100b;
}

.guide-keys { display: flex; gap: 0.15rem }
.guide-bar kbd.held { border-color: var(--verdigris); background: var(--verdigris); color: #17100b }

.guide-bar button {
  height: 1.5rem;
  min-height: 0;
  padding: 0 0.4rem;
  border: 1px solid var(--edge);
  background: #372617;
  color: inherit;
  font-size: 0.85rem;
  font-weight: 400;
}

.panel { grid-area: panel; display: grid; gap: 1rem; align-content: start }

.panel section { display: grid; gap: 0.3rem }

.panel h2 {
  color: var(--faded);
  font-size: 0.72rem;
  font-weight: 400;
  letter-spacing: 0.12em;
  text-transform: uppercase;
}

.panel button {
  border: 1px solid var(--edge);
  background: #24190f;
  color: inherit;
  font-weight: 400;
}

.panel button:hover:enabled { background: #372617 }
.panel button[aria-pressed="true"] { border-color: var(--gold); background: #43301a }

.leaves { display: flex; gap: 0.3rem }
.leaves button { flex: auto; gap: 0.5rem; height: 2.75rem; padding-inline: 0.25rem }

.letter {
  flex: none;
  display: grid;
  place-content: center;
  width: 2.2rem;
  height: 2.2rem;
  border-radius: 3px;
  background: #372617;
  font-size: 1.35rem;
}

.letter.won, .won .letter {
  background: #23479e;
  color: #ffd96a;
  box-shadow: inset 0 0 0 2px #17100b, inset 0 0 0 3px var(--gold);
}

.tools { display: flex; flex-wrap: wrap; gap: 0.3rem }

.tools button {
  flex: 1 1 45%;
  gap: 0.2rem;
  justify-content: space-between;
  padding-inline: 0.4rem;
  font-size: 0.95rem;
}

.layer {
  gap: 0.75rem;
  height: auto;
  padding: 0.4rem 0.6rem 0.4rem 0.8rem;
  line-height: 1.2;
  text-align: start;
}

.layer > :nth-child(2) { flex: 1 }
.layer b { display: block; font-weight: 400 }
.layer small { color: var(--faded) }
.layer.gathered small { color: var(--gold) }

.shard {
  flex: none;
  width: 1.2rem;
  height: 1.5rem;
  clip-path: polygon(50% 0, 100% 35%, 90% 82%, 42% 100%, 0 64%, 13% 22%);
  background: linear-gradient(125deg, #fff8 38%, transparent 38%), currentColor;
  opacity: 0.4;
  transition: opacity 0.4s, scale 0.4s;
}

.gathered .shard { opacity: 1; scale: 1.2 }

.keys { display: grid; gap: 0.4rem; font-size: 0.92rem }
.keys div { display: flex; align-items: center }
.keys dt { flex: 0 0 5.4rem; display: flex; gap: 0.2rem }
.keys dd { margin: 0; color: var(--faded) }

kbd:not(.shortcut) {
  min-width: 1.5rem;
  border: 1px solid var(--edge);
  background: #2a1d13;
  color: var(--cream);
  font: 0.8rem/1.4 system-ui, sans-serif;
  text-align: center;
}

dialog { background: #22170e; color: var(--cream) }

/* A dialog round a picture is as wide as it can be without the picture making it scroll. */
dialog.framed {
  width: min(100vw - 1.5rem, max(26rem, (100dvh - 15rem) * 1.5 + 3rem));
  max-width: none;
}

dialog h2 { font-size: 1.5rem; font-weight: 400 }
dialog p { color: var(--faded) }
.framed img { display: block; width: 100%; aspect-ratio: 3 / 2 }

dialog.gallery { width: min(100vw - 1.5rem, 56rem); max-width: none; padding-bottom: 0 }

/* Close starts with the focus, so the album would scroll to it if it weren't always in view. */
.gallery footer {
  position: sticky;
  bottom: 0;
  margin-top: 0;
  padding-block: 0.75rem 1rem;
  background: inherit;
}

.gallery ul {
  display: grid;
  grid-template-columns: repeat(auto-fill, minmax(15rem, 1fr));
  gap: 1rem;
  padding: 0;
  list-style: none;
  outline: none;
}

.gallery li button {
  display: grid;
  gap: 0.4rem;
  width: 100%;
  scroll-margin-bottom: 5rem;
  text-align: start;
}

/* Even in a short window, the newest picture fits between the title and Close. */
.gallery img {
  width: min(100%, (100dvh - 14.5rem) * 1.5);
  aspect-ratio: 3 / 2;
  border-radius: 2px;
}

dialog.contents { width: min(100vw - 1.5rem, 56rem); max-width: none }
.contents ol { columns: 15rem; column-gap: 0.5rem; padding: 0; list-style: none }
.contents li { margin: 0; break-inside: avoid }

.contents li button {
  display: flex;
  gap: 0.6rem;
  align-items: center;
  justify-content: start;
  width: 100%;
  padding: 0.3rem;
  border: 1px solid transparent;
  border-radius: var(--radius);
  outline-offset: -2px;
  line-height: 1.2;
  text-align: start;
}

.contents li button:hover { background: #2f2013 }
.contents li button[aria-current="true"] { border-color: var(--gold) }
.contents b { display: block; font-weight: 400 }
.contents small { color: var(--faded); font-size: 0.8rem }
.contents em { color: var(--gold) }

.pad {
  display: none;
  gap: 1.25rem;
  justify-content: space-between;
  user-select: none;
  -webkit-user-select: none;
}

.rocker { flex: 0 1 11rem; display: flex; gap: 2px; height: 4.5rem; touch-action: none }

.rocker span {
  flex: 1;
  display: grid;
  place-content: center;
  justify-items: center;
  border: 1px solid var(--edge);
  background: #2a1d13;
  pointer-events: none;
}

.rocker svg { width: 1.5rem; height: 1.5rem }
.rocker span:first-child { border-radius: 1rem 0 0 1rem }
.rocker span:last-child { border-radius: 0 1rem 1rem 0 }

.rocker.first span:first-child, .rocker.second span:last-child {
  border-color: var(--gold);
  background: #5a4020;
}

@media (pointer: coarse) {
  .desk { --below-page: 11.5rem }
  .pad { display: flex }
  .keys, kbd.shortcut { display: none }

  /* At the foot of the window, a notice could cover a rocker. */
  .toasts { --toasts-inset: 1rem 1rem auto auto }
}

/* On a small screen the panel goes under the page, and the camera follows the hare. */
@media (max-width: 860px), (max-height: 520px) {
  .desk {
    grid-template: "title" "lectern" "panel" / minmax(0, 1fr);
    gap: 0.75rem;
    align-content: start;
    padding: 0.75rem;
  }

  .title h1 { font-size: 1.3rem }
  .title p { margin-top: 0.2rem }

  #stage {
    aspect-ratio: auto;
    height: clamp(14rem, 100dvh - 21rem, 36rem);
    box-shadow: 0 0.5rem 2rem #000a;
  }

  .caption { min-height: 4.2rem; padding-top: 0.6rem }
  .advice { --long-advice: clamp(0.78rem, 3.5cqw, 1rem); font-size: 1rem }
  .tools { order: -2; margin-top: 0.5rem }
  .tools button { flex: auto; padding-inline: 0.6rem; font-size: 1rem }
  .layers { order: -1 }
}

/* A phone on its side has no room under the page, so the thumbs go on either side of it. */
@media (max-height: 520px) {
  .desk { grid-template-areas: "lectern" "title" "panel" }
  #stage { height: calc(100dvh - 3.25rem) }
  .caption { min-height: 2.5rem }
  .advice { --long-advice: clamp(0.7rem, 2.5cqw, 0.84rem) }
}

/* A narrow one has no room beside the page either, so the page is cut short for them. */
@media (max-height: 520px) and (pointer: coarse) and (width < 480px) {
  #stage { height: calc(100dvh - 10rem) }
}

@media (max-height: 520px) and (pointer: coarse) and (width >= 480px) {
  #stage { width: calc(100% - 18rem); margin-inline: auto }
  .pad { position: absolute; inset: auto 0 3.5rem; pointer-events: none }
  .rocker { flex-basis: 8.5rem; pointer-events: auto }
}

/* The guide's keys have to fit between those thumbs. */
@media (max-height: 520px) and (pointer: coarse) and (480px <= width < 540px) {
  .guide-bar kbd { min-width: 1.05rem; padding-inline: 0 }
  .guide-bar button { padding-inline: 0.25rem; font-size: 0.75rem }
}
