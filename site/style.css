@import "stet/look";

@palette { color: #e9a820; gray: warm; buttons: ink }

:root {
  --asphalt: #2b2f3a;
  --paper: #fffaf0;
  --yellow: #ffc828;
  --font-size: 15px;
  background: #f1e9d8;
}

/* A full HD screen, less the browser's own bars, is larger than this, and gets larger letters. */
@media (width >= 106rem) and (height >= 56rem) {
  :root { --font-size: 18px; font-size: 19px }
}

body { background: none }

/* The page fills the window, with the square as large as will fit beside the work order. */
.app {
  --panel-width: 19rem;
  --picture-ratio: calc(1056 / 656);
  --board-width: max(30rem, (100dvh - 9.75rem) * var(--picture-ratio));
  display: grid;
  grid-template-columns: minmax(0, 1fr);
  align-content: center;
  gap: 0.75rem;
  max-width: calc(var(--board-width) + var(--panel-width) + 3.5rem);
  min-height: 100dvh;
  margin-inline: auto;
  padding: 0.75rem 1.25rem;
  background: none;
}

/* A narrow window, of any shape, is one that's no wider than a small tablet. */
@media (width <= 62rem) {
  .app { --panel-width: 15rem; padding-inline: 0.75rem }
  .toast kbd { display: none }
}

.app > header {
  display: flex;
  align-items: center;
  justify-self: center;
  gap: 0.25rem 0.5rem;
  /* It reaches past a narrow square before its row of jobs has to scroll. */
  width: max(100%, min(100vw - 2.5rem, 77rem));
}

h1 {
  margin: 0 auto 0 0;
  font-size: 1.45rem;
  font-weight: 800;
  white-space: nowrap;
}

h1 span {
  display: inline-block;
  padding: 0.05em 0.35em;
  border-radius: 0.2em;
  background: var(--yellow);
  rotate: -2deg;
}

nav {
  display: flex;
  gap: 0.15rem;
  min-width: 0;
  padding: 3px;
  overflow-x: auto;
}

nav button {
  display: grid;
  flex: none;
  align-content: center;
  justify-items: center;
  gap: 0;
  width: auto;
  min-height: 2.6rem;
  padding: 0.2rem 0.5rem;
  border-radius: 8px;
  font-size: 0.85rem;
  font-weight: 600;
  line-height: 1.2;
}

nav button:hover { background: rgb(0 0 0 / 0.06) }
.your-jobs { flex: none; padding-inline: 0.6rem; background: var(--paper); box-shadow: 0 1px 2px rgb(60 45 20 / 0.25); font-size: 0.85rem; font-weight: 600 }
:is(nav button, .your-jobs)[aria-current="true"] { background: var(--asphalt); color: var(--paper) }

/* The title, the row of jobs and Your jobs need about 77rem, side by side. With less, the row takes a
   line of its own, if the window is upright or has the height for that. */
@media (width <= 76rem) and (height >= 44.01rem), (orientation: portrait) and (width <= 62rem) {
  .app > header { flex-wrap: wrap }
  .your-jobs { height: 2.1rem; min-height: 0 }
  nav { order: 1; width: 100% }
}

main {
  display: grid;
  grid-template: "board panel" auto "toolbar panel" 1fr / minmax(0, 1fr) var(--panel-width);
  gap: 0.75rem 1rem;
}

#board {
  grid-area: board;
  width: 100%;
  aspect-ratio: var(--picture-ratio);
  border-radius: 14px;
  background: var(--asphalt);
  box-shadow: 0 2px 10px rgb(60 45 20 / 0.25);
  scroll-margin-bottom: 4rem;
  cursor: crosshair;
  touch-action: none;
  user-select: none;
  outline-color: rgb(43 47 58 / 0.25);
}

/* The buttons under the square */

.toolbar {
  /* Beside their icons, the buttons have only what the window's shape turns on. */
  --words: none;
  --keys: none;
  --hint: none;
  grid-area: toolbar;
  display: flex;
  align-items: center;
  align-self: start;
  gap: 0.5rem;
}

.toolbar button { flex: none; background: var(--paper); box-shadow: 0 1px 2px rgb(60 45 20 / 0.25) }
.toolbar button:not(.skid) span { display: var(--words) }
.toolbar kbd { display: var(--keys) }
.toolbar .skid { flex: 1; touch-action: none; user-select: none }
.toolbar .skid[aria-pressed="true"] { background: var(--yellow) }
.hint { display: var(--hint); flex: 1; margin: 0; color: var(--muted-foreground); font-size: 0.85rem; line-height: 1.2; text-align: end }

/* The work order */

aside {
  grid-area: panel;
  display: flex;
  flex-direction: column;
  gap: 0.8rem;
  padding: 1.6rem 1.1rem 1.1rem;
  border-radius: 14px;
  background:
    repeating-linear-gradient(-45deg, var(--yellow) 0 12px, var(--asphalt) 12px 24px) top / 100% 9px no-repeat,
    var(--paper);
  box-shadow: 0 2px 10px rgb(60 45 20 / 0.15);
}

aside :is(h2, p, dl) { margin: 0 }
aside h2 { overflow-wrap: anywhere; font-size: 1.5rem; font-weight: 800; line-height: 1.15 }
aside h2.long { font-size: 1rem }
.eyebrow { font-size: 0.72rem; font-weight: 700; letter-spacing: 0.12em; text-transform: uppercase }

.scoreboard { display: grid; gap: 0.5rem; font-variant-numeric: tabular-nums }
.score { display: flex; align-items: center; justify-content: space-between; line-height: 1 }
.score strong { font-size: 2.8rem; font-weight: 800 }
.score .stars { font-size: 1.8rem }
.stars { color: rgb(140 130 110 / 0.35); white-space: nowrap }
.stars .earned { color: #f0a800 }

.progress { position: relative; height: 10px; border-radius: 5px; background: var(--asphalt); overflow: hidden }
.progress > * { position: absolute; inset-block: 0 }
.progress .kept { background: var(--yellow) }
.progress .lost { background: #ff5f5c }
.progress i { width: 2px; background: var(--paper) }

.scoreboard dl { display: grid; grid-template-columns: 1fr auto; gap: 0.15rem 0.5rem }
.scoreboard dt { color: inherit }
.scoreboard dd { margin: 0; font-weight: 700; text-align: end }
.scoreboard small { color: var(--muted-foreground) }

.tires { margin: 0; border-radius: 10px; background: var(--asphalt); color: var(--paper); overflow: hidden }
.tires canvas { display: block; width: 100% }
.tires figcaption { display: flex; justify-content: space-between; gap: 1rem; margin: 0; padding: 0.3rem 0.7rem; color: inherit; font-size: 0.8rem }
.tires span:last-child { text-align: end }

aside footer { display: flex; flex-wrap: wrap; gap: 0.5rem; margin-top: auto }
aside footer button { flex: 1 1 auto; min-height: 2.6rem }
aside footer .copy-link { flex-basis: 100% }
aside:has(.copy-link) .tires canvas { max-height: max(6rem, 100dvh - 39.5rem); object-fit: contain }

/* The workshop */

.bench-title { display: flex; flex-wrap: wrap; align-items: center; justify-content: space-between; gap: 0.3rem }
.bench-title button { padding-inline: 0.6rem }
.puddle-tools { display: flex; flex-wrap: wrap; gap: 0.6rem }
.puddle-tools > div { display: flex; flex: 1 1 auto }
.puddle-tools button { flex: 1 1 auto; padding-inline: 0.4rem }
.puddle-tools :is(.swatches, .edits) { gap: 0.35rem }
.puddle-tools .swatches { min-width: 11.5rem }
.puddle-tools .segmented { min-width: 8rem }
.puddle-tools :is(.edits, p) { width: 100% }
.puddle-tools p { display: flex; flex-wrap: wrap; justify-content: space-between; gap: 0 0.5rem; color: var(--muted-foreground); font-size: 0.8rem }

.swatches button {
  display: grid;
  flex-basis: 0;
  place-content: center;
  min-height: 2.25rem;
  border-radius: 8px;
  box-shadow: inset 0 0 0 1px rgb(43 47 58 / 0.3);
  color: var(--paper);
}

.swatches [aria-pressed="true"] { box-shadow: inset 0 0 0 3px var(--asphalt), inset 0 0 0 5px white }
.bench-footer { align-items: center }
.counts { display: flex; flex: 1 1 100%; flex-wrap: wrap; justify-content: space-between; gap: 0 0.5rem; margin: 0; padding: 0; list-style: none; font-variant-numeric: tabular-nums; font-weight: 600 }
.counts li { margin: 0 }

dialog.naming { width: min(100vw - 2rem, 26rem); background: var(--paper) }
.naming :is(h2, p) { margin: 0 }

/* Your jobs */

dialog.job-list { width: min(100vw - 2rem, 34rem); max-width: none; background: var(--paper) }
.job-list header { display: flex; align-items: center; justify-content: space-between; gap: 1rem }
.job-list h2 { margin: 0 }
.job-list small { color: var(--muted-foreground); font-size: 0.85rem; font-weight: 400 }
.job-list ul { margin-bottom: 0; padding: 0; list-style: none; outline: none }
.job-list li { display: flex; align-items: center; gap: 0.4rem; margin: 0; padding-block: 0.3rem; border-top: 1px solid rgb(60 45 20 / 0.12) }
.job-list li > button { flex: none }
.job-list li > .plain { display: grid; flex: 1; gap: 0; min-width: 0; padding: 0.3rem 0.5rem; border-radius: 8px; overflow-wrap: anywhere; white-space: normal }
.job-list .plain:is(:hover, [aria-current="true"]) { background: rgb(0 0 0 / 0.06) }
.job-list li > button:not(.plain, .icon) { padding-inline: 0.5rem; font-size: 0.85rem }
.job-list .stars { margin-inline-end: 0.5rem }
dialog.uncopied { width: min(100vw - 2rem, 30rem); background: var(--paper) }
.uncopied textarea { height: 6rem; field-sizing: fixed; word-break: break-all; font-size: 0.8rem }
dialog.confirm, .toast { overflow-wrap: anywhere }

/* The finished print */

dialog.report {
  /* The print is 1656 by 1160 (draw/poster.stet), which is rounded down so that it's never too tall. */
  --print-ratio: 1.42;
  grid-template-columns: minmax(0, 1fr) 18rem;
  align-items: center;
  gap: 1.25rem;
  width: min(100vw - 2rem, 82rem, (100dvh - 6rem) * var(--print-ratio) + 24.5rem);
  max-width: none;
  padding: 1.25rem;
  background: #f1e9d8;
}

@media (width <= 62rem) {
  dialog.report { grid-template-columns: minmax(0, 1fr) 15rem; width: calc(100vw - 2rem) }
}

dialog.report[open] { display: grid }
.report > * { margin: 0 }
.report canvas { display: block; width: 100% }
.report .zoomable-frame { height: auto; box-shadow: 0 3px 14px rgb(60 45 20 / 0.35) }
/* The zoom buttons stand beside the picture, so that they cover none of it. */
.report .print { display: grid; grid-template-columns: minmax(0, 1fr) auto; gap: 0.4rem }
.report .print :has(> button) { position: static; flex-direction: column }
.report .print button { background: var(--paper) }
.report section { display: flex; flex-direction: column; align-self: stretch; gap: 0.9rem }
.report :is(h2, p, dl) { margin: 0 }
.report h2 { font-size: 1.7rem; font-weight: 800; line-height: 1.15 }
.report mark { padding: 0 0.25em; border-radius: 3px; color: inherit }
.report .missed { background: #35d0b0 }
.report .stray { background: #ff8ae5 }
.choices { display: grid; gap: 0.5rem; margin-top: auto }
.choices button { min-height: 2.6rem }
.choices button:not(.primary) { background: var(--paper) }

/* Help */

dialog.help { width: min(100vw - 2rem, 50rem); max-width: none; background: var(--paper) }
.help .columns { --gap: 0 2rem; --column-width: 17rem }
.help h3 { margin: 0.8rem 0 0.3rem }
.help :is(ul, p, dl) { margin: 0 0 0.5rem }
.help ul { padding-inline-start: 1.1rem }

/* The shapes of a window

   Every window gets just one of the three blocks below. Each begins with the toolbar and the notices,
   which nothing else reshapes or places.

   Shape    The toolbar                                    Notices
   Roomy    One row, which gains words, a hint and keys    At the foot of the square
   Upright  One row, which sticks to the window's foot     Above that, or at the top over the print
   Low      One row, or two where the window is cramped    At the top of the square or the print

   In these conditions a rem is 16px, unless the player has set another size. */

/* Roomy: any window that's neither upright nor low. */
@media (orientation: landscape) and (height > 44rem),
  (width > 72rem) and (height > 39rem),
  (orientation: portrait) and (width > 62rem) {
  /* In their usual corner, notices would cover Finish. In a tall window the page is centered, so they
     rise with the square to stay clear of the toolbar. */
  .toasts {
    --board-height: calc((100vw - var(--panel-width) - 3.5rem) / var(--picture-ratio));
    --toasts-inset: auto auto max(4.5rem, 50dvh - var(--board-height) / 2 + 4rem) 1.5rem;
  }

  /* From here the square is about 630px wide, which holds the words and two lines of hint. */
  @media (width > 62rem) {
    .toolbar { --words: block; --hint: block }
    .toolbar .skid { flex: none }
  }

  /* From here it can be about 890px wide, which holds the keys too. */
  @media (width > 78rem) {
    .toolbar { --keys: block }
  }
}

/* Upright: a phone or a small tablet. The square is turned on its side, the work order goes round it,
   and the page scrolls. */
@media (orientation: portrait) and (width <= 62rem) {
  .toolbar { order: 2; position: sticky; bottom: 0.5rem; align-self: stretch }
  :is(.welcoming, .laying-out) .toolbar { position: static }
  .toolbar button { min-width: 3rem; min-height: 2.8rem }

  /* The toolbar can scroll this far up with the whole square still in view. */
  .toasts { --toasts-inset: auto auto 35dvh 1.5rem }
  .app:has(.report) .toasts { --toasts-inset: 0.5rem auto auto 1.5rem }

  .app { align-content: start; gap: 0.4rem; max-width: none }
  h1 { font-size: 1.15rem }

  main { display: flex; flex-direction: column; gap: 0.5rem }
  aside { display: contents; font-size: 0.9rem }
  aside h2 { font-size: 1.2rem }
  aside .eyebrow { display: none }
  aside footer button:not(.primary), .edits button { background: var(--paper) }
  aside footer .copy-link { flex-basis: auto }

  /* Nothing above the square may change its height, or the square would move under a finger. */
  .counts { flex: none; flex-direction: column; width: 8.5rem }
  .puddle-tools { gap: 0.4rem }
  .puddle-tools p { flex-wrap: nowrap; white-space: nowrap }

  #board {
    order: 1;
    align-self: center;
    width: min(100%, max(100dvh - 14rem, 28rem) / var(--picture-ratio));
    aspect-ratio: calc(1 / var(--picture-ratio));
  }

  aside .scoreboard { order: 3 }
  aside .tires { order: 4; align-self: center; width: min(100%, 24rem) }

  /* The verdict and the score come under the print, which has to leave them room. */
  dialog.report { grid-template-columns: minmax(0, 1fr); padding: 0.75rem }
  .report .print { justify-self: center; width: min(100%, (100dvh - 14rem) * var(--print-ratio) + 2.4rem) }

  /* A phone has no width to spare, so the zoom buttons go under the picture, if it's tall enough. */
  @media (width <= 30rem) and (height >= 34rem) {
    .report .print { grid-template-columns: minmax(0, 1fr); width: min(100%, (100dvh - 16.5rem) * var(--print-ratio)) }
    .report .print :has(> button) { flex-direction: row; justify-self: end }
  }
}

/* Low: a phone on its side, or a small laptop. A roomy page would scroll here, as it needs about 39rem
   of height, and up to 43rem in a narrower window. So the page takes just the window's height, and the
   picture of the tires and then the brief give way. */
@media (orientation: landscape) and (height <= 39rem),
  (orientation: landscape) and (width <= 72rem) and (height <= 44rem) {
  .toolbar button { min-width: 3rem; height: 2.75rem }
  .toasts { --toasts-inset: 3.25rem auto auto 0.75rem; max-width: calc(100vw - 18rem) }

  /* The next two were measured in Chromium, with Debian's fonts. "Hold to skid" is 102px wide there, or
     109px on a touch screen, whose letters are larger.

     With their words, the four buttons need a square that's 401px wide, or 426px. The square's size goes
     by the window's height, and it's that wide once the window is 354px high, or 370px. */
  @media (width > 62rem) and (height > 23.1rem),
    (width > 62rem) and (height > 22.1rem) and (not (pointer: coarse)) {
    .toolbar { --words: block }
  }

  /* Cramped: without their words, they still need 271px, or 278px, and the square is 232px narrower than
     the window. Rounded up, that's a window of 504px, or 512px. In a narrower one they take two rows,
     and notices keep to the room above. */
  @media (width <= 31.49rem), (width <= 31.99rem) and (pointer: coarse) {
    .toolbar { display: grid; grid-template-columns: repeat(3, minmax(0, 1fr)); align-self: end; gap: 0.375rem }
    .toolbar button { min-width: 0; height: 2.5rem; min-height: 0; padding-inline: 0 }
    .toolbar .skid { grid-column: 1 / -1 }
    .toasts { --toasts-inset: 3rem auto auto 0.5rem; max-width: calc(100vw - 14.5rem) }
    .toast { flex-wrap: wrap; gap: 0.25rem; padding: 0.4rem; font-size: 0.8rem; line-height: 1.25 }
    .toast > span { flex-basis: 6rem }
    .toast button { min-height: 1.75rem; padding-inline: 0.3rem; font-size: inherit }
  }

  .app {
    --board-width: calc((100dvh - 6.5rem) * var(--picture-ratio));
    grid-template-rows: 2.25rem minmax(0, 1fr);
    gap: 0.375rem;
    max-width: calc(var(--board-width) + 26rem);
    height: 100dvh;
    padding: 0.375rem 0.5rem;
  }

  .your-jobs { height: 2.1rem; min-height: 0 }
  .your-jobs svg { display: none }
  h1 { font-size: 1rem }
  nav { align-self: start; padding-block: 0; scrollbar-width: thin }
  nav button { min-height: 2.25rem; padding-block: 0; font-size: 0.8rem; outline-offset: -2px }

  main {
    grid-template: "board panel" auto "toolbar panel" minmax(0, 1fr) / min(var(--board-width), 100% - 13.5rem) minmax(0, 1fr);
    gap: 0.375rem 0.5rem;
  }

  aside { container: panel / inline-size; gap: 0.4rem; min-height: 0; padding: 0.9rem 0.6rem 0.5rem; font-size: 0.85rem }
  aside h2 { font-size: 1.1rem }
  aside .eyebrow { display: none }
  aside > p { min-height: 0; overflow-y: auto; line-height: 1.3 }
  aside footer { flex-wrap: nowrap }
  aside footer button { padding-inline: 0.4rem }
  aside footer .copy-link { flex-basis: auto }
  aside h2.long { font-size: 0.85rem }
  .laying-out aside { overflow-y: auto }
  .puddle-tools { gap: 0.3rem }
  .counts { flex: 1 1 auto; flex-direction: column; font-size: 0.75rem; line-height: 1.3; white-space: nowrap }
  aside .tires { display: flex; flex: 0 9999 auto; flex-direction: column; min-height: 1.6rem }
  .tires canvas { min-height: 0; object-fit: contain }
  .tires figcaption { padding-block: 0.2rem }
  .scoreboard { gap: 0.3rem }
  .scoreboard :is(dt, dd, small) { font-size: 0.75rem }
  .score strong { font-size: 2rem }
  .score .stars { font-size: 1.4rem }

  dialog.report {
    grid-template-columns: minmax(0, 1fr) 15.5rem;
    gap: 0.75rem;
    width: min(100vw - 1rem, (100dvh - 2.5rem) * var(--print-ratio) + 20.15rem);
    max-height: calc(100dvh - 1rem);
    padding: 0.75rem;
  }

  .report section { gap: 0.4rem; font-size: 0.85rem }
  .report h2 { font-size: 1.15rem }
  .choices { grid-template-columns: 1fr auto; gap: 0.4rem }
  .choices button { padding-inline: 0.5rem }
  .choices .primary { grid-column: 1 / -1 }

  /* On a phone that's this small, the picture of the tires would shrink to a speck. */
  @media (width <= 48rem) and (height <= 26rem) {
    .tires canvas, .how-to { display: none }
  }

  /* Here the panel has no room for more than the words that matter. */
  @container panel (max-width: 19rem) {
    .copy-link span, .bench-footer svg, aside footer .copy-link ~ button svg { display: none }
    .bench-title h2 { font-size: 0.95rem }
    aside h2.long { font-size: 0.75rem }
    :is(.bench-title, .puddle-tools) button { height: 2rem; min-height: 0 }
    :is(.bench-title, .puddle-tools, aside .bench-footer) button { padding-inline: 0.35rem; font-size: 0.8rem }
    .puddle-tools p { font-size: 0.7rem }
  }
}
