@import "stet/look";

@palette { color: #b8432f; gray: warm }

:root {
  --font-heading: "Iowan Old Style", "Palatino Linotype", Georgia, "DejaVu Serif", serif;
  --radius: 10px;
  --ink: #33261f;
  --brass: #f4bf3f;
  --paper: light-dark(#fdf7ea, #191a30);
  --rule: light-dark(#e2d5b8, #363857);
  --gutter: 1.4rem;
}

/* Each house has a color, which its roof, its van and its van's route share. */
.tint-0 { --tint: #cf4a36 }
.tint-1 { --tint: #2f6fc0 }
.tint-2 { --tint: #8c4fb5 }
.tint-3 { --tint: #c4700a }
.tint-4 { --tint: #0f8582 }
.tint-5 { --tint: #cf4487 }
.tint-6 { --tint: #4a822a }
.tint-7 { --tint: #3d3f8f }
.tint-8 { --tint: #82553a }
.tint-9 { --tint: #56697a }
.tint-10 { --tint: #8f2444 }

main {
  display: grid;
  grid-template:
    "masthead map" auto
    "ledger map" minmax(0, 1fr)
    "desk map" auto
    / 20rem minmax(0, 1fr);
  height: 100dvh;
  min-height: 34rem;
  background: var(--paper);
}

.map { grid-area: map }
.masthead { grid-area: masthead }
.ledger { grid-area: ledger }
.desk { grid-area: desk }
dialog { background: var(--paper) }
dialog h2 { font: 700 1.5rem var(--font-heading) }

/* Messages keep off the map, at the foot of the ledger. */
@media (width > 960px), (width > 900px) and (height > 500px) {
  .toasts { --toasts-inset: auto auto 19rem 0.75rem; width: 18.5rem }
}

/* In a small window the page scrolls, and the desk stays at the bottom. */
@media (max-width: 900px), (width <= 960px) and (height <= 500px) {
  html:has(.map :focus) { scroll-padding-bottom: 11rem }
  .toasts { --toasts-inset: 0.75rem 0.75rem auto auto }

  main {
    grid-template: "masthead" auto "map" 1fr "ledger" auto "desk" auto / minmax(0, 1fr);
    height: auto;
    min-height: 100dvh;
    --gutter: 0.75rem;
  }
}

/* Upright, messages sit on top of the desk, whose height changes with its advice and its buttons.
   A browser that has no anchors leaves room for the tallest desk. */
@media (max-width: 900px) and (orientation: portrait) {
  .desk { anchor-name: --desk }
  .toasts { --toasts-inset: auto 0.75rem 12rem auto }

  @supports (position-anchor: --desk) {
    .toasts { position-anchor: --desk; --toasts-inset: auto 0.75rem calc(anchor(top) + 0.5rem) auto }
  }
}

/* On a phone held sideways, the masthead and the desk each take one row. Messages go over the title. */
@media (568px <= width <= 960px) and (height <= 500px) {
  html:has(.map :focus) { scroll-padding-bottom: 6rem }
  .toasts { --toasts-inset: 0 auto auto 0.25rem; width: calc(100vw - 17rem) }

  /* Four of them have to fit above the tallest desk. */
  .toast { margin-top: 0.2rem; padding-block: 0.15rem; font-size: 0.8rem; line-height: 1.2 }
}

@media (prefers-reduced-motion: reduce) {
  * { animation: none !important; transition: none !important }
}
