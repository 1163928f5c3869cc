/* Every rule that depends on the window's size. Each window has just one of three layouts.

                  under 568    568 to 900    to 960       over 960 wide
   over 500 tall  STACKED      STACKED       WIDE         WIDE
   up to 500      STACKED      SIDEWAYS      SIDEWAYS     WIDE

   WIDE      has the masthead, the ledger and the desk in a panel beside the map.
   STACKED   has them above and below the map. Its messages move if the window is upright.
   SIDEWAYS  is for a phone held that way, where the masthead and the desk take one row each.
             It tightens at 800 pixels wide, and again at 640.

   SMALL     is what STACKED and SIDEWAYS share.
   NARROW    is STACKED up to 640 pixels wide, where the town stands in two columns.
             It tightens at 400, and again at 350.

   CSS can't name a condition, so each has one block here. The sheets in src/ have only what every
   layout shares. Apart from these, Stet's look hides `.wide-only` up to 768 pixels wide. */

/* WIDE */
@media (width > 960px), (width > 900px) and (height > 500px) {
  main {
    grid-template:
      "masthead map" auto
      "ledger map" minmax(0, 1fr)
      "desk map" auto
      / 20rem minmax(0, 1fr);
    height: 100dvh;
    min-height: 34rem;
    --gutter: 1.4rem;
  }

  .masthead { display: grid; gap: 1rem; padding-block: var(--gutter) 1rem }
  .masthead h1 { font-size: 2.2rem }
  .masthead h1 span { display: block; font-size: 0.72em }
  .masthead nav { margin-block: -0.5rem }

  /* The town's name is on an enamel road sign. */
  .masthead hgroup {
    display: grid;
    gap: 0;
    padding: 0.7rem 1rem;
    border-radius: var(--radius);
    outline: 2px solid #fdf7ea;
    outline-offset: -6px;
    background: #2c5a48;
  }

  .masthead h2 { font-size: 1.25rem; color: #fff }
  .masthead hgroup p { color: #d3e8dc }

  .map { padding-inline: 1rem }
  .map > svg { height: 100% }

  .desk { display: grid; grid-template-columns: 5fr 4fr; gap: 0.6rem 0.4rem; padding-block: 1rem var(--gutter) }
  .advice { min-height: 3lh; font-size: 1.05rem; line-height: 1.35 }
  .tools { gap: 0.4rem }
  .tools button { padding-inline: 0.5rem }
  .brass { min-height: 3.1rem; font-size: 1.1rem }

  /* Cancel marked and Forget hints share a row, and each keeps its own side of it. */
  .desk > :not(.cancel-marked, .forget) { grid-column: 1 / -1 }
  .cancel-marked { grid-column: 1 }
  .forget { grid-column: 2 }

  /* Messages keep off the map, at the foot of the ledger. */
  .toasts { --toasts-inset: auto auto 19rem 0.75rem; width: 18.5rem }
}

/* SMALL. The page scrolls, and the desk stays at the bottom. */
@media (width <= 900px), (width <= 960px) and (height <= 500px) {
  main {
    grid-template: "masthead" auto "map" 1fr "ledger" auto "desk" auto / minmax(0, 1fr);
    min-height: 100dvh;
    --gutter: 0.75rem;
  }

  .masthead hgroup { display: flex; flex-flow: row wrap; align-items: baseline; gap: 0 0.4rem }
  .masthead h2 { font-size: 0.85rem; color: inherit }
  .masthead hgroup p { color: var(--muted-foreground) }
  .masthead nav button { font-size: 0.75rem }

  .desk { position: sticky; bottom: 0; display: flex; gap: 0.4rem }
  .forget { align-self: end; width: 6rem }
  .brass { min-height: 2.8rem; font-size: 1rem }
}

/* STACKED */
@media (width < 568px), (width <= 900px) and (height > 500px) {
  html:has(.map :focus) { scroll-padding-bottom: 11rem }

  .masthead { display: grid; grid-template-columns: minmax(0, 1fr) auto; gap: 0.1rem 0; padding-block: 0.5rem }
  .masthead h1 { align-self: end; font-size: clamp(0.85rem, 4.4vw, 1.4rem) }
  .masthead nav { grid-area: 1 / 2 / 3 }
  .masthead nav button { flex-direction: column; gap: 0.1rem }

  .map { padding-inline: 1rem }
  .map > svg { height: 100% }

  .desk { flex-wrap: wrap; padding-block: 0.5rem var(--gutter) }
  .desk > :not(.forget) { flex: auto }
  .advice { width: 100%; min-height: 2lh; font-size: 0.95rem; line-height: 1.35 }
  .tools { gap: 0.4rem }
  .tools button { padding-inline: 0.5rem }

  /* Forget hints shares a row with whatever comes before it. */
  .forget { flex: none }
  .cancel-marked { width: 100% }
  .desk > :has(+ .forget) { width: calc(100% - 6.5rem) }

  .toasts { --toasts-inset: 0.75rem 0.75rem auto auto }

  /* Upright, messages sit on top of the desk, whose height changes with its advice and its buttons.
     A browser that has no anchors leaves room for the tallest desk. */
  @media (orientation: portrait) {
    .desk { anchor-name: --desk }
    .toasts { --toasts-inset: auto 0.75rem 12rem auto }

    @supports (position-anchor: --desk) {
      .toasts { position-anchor: --desk; --toasts-inset: auto 0.75rem calc(anchor(top) + 0.5rem) auto }
    }
  }
}

/* NARROW. src/screen.stet asks this same question to lay out the streets. */
@media (width < 568px), (width <= 640px) and (height > 500px) {
  .map { padding-inline: 0 }

  /* The bell has room beside the tools only if its name takes two lines. */
  @media (width <= 400px) {
    .tools { gap: 0.2rem }
    .tools button { min-width: 2.75rem; padding-inline: 0 }
    .tools + .brass { width: 7rem; gap: 0.3rem; padding: 0 0.5rem; font-size: 0.9rem; line-height: 1.1; white-space: normal }
  }

  @media (width <= 350px) {
    .tools + .brass { width: 5rem }
    .tools + .brass svg { display: none }
  }
}

/* SIDEWAYS */
@media (568px <= width <= 960px) and (height <= 500px) {
  html:has(.map :focus) { scroll-padding-bottom: 6rem }

  .masthead { display: flex; align-items: center; gap: 0.75rem }
  .masthead h1 { margin: 0; font-size: 1rem; white-space: nowrap }
  .masthead hgroup { flex: 1 }
  .masthead nav button { gap: 0.3rem }

  .map { padding-inline: 1rem }

  /* There's no room for so much sky. Two rows of a city's letters reach nearly a third as far down as
     the map is wide, so it's narrowed until they fit between the masthead and the desk. Below 33rem
     they'd be too small to read. */
  .map > svg {
    --masthead-and-desk: 8rem;
    --widest: max(33rem, 3.1 * (100svh - var(--masthead-and-desk)));
    max-width: var(--widest);
    height: auto;
    margin: calc(-0.045 * min(100vw, var(--widest) + 2rem)) auto 0;
  }

  .desk { align-items: end; justify-content: end; padding-block: 0.3rem 0.5rem }
  .desk > :not(.advice) { flex: none }
  .advice { flex: 1 0 10rem; align-self: center; min-height: 0; font-size: 0.9rem; line-height: 1.2 }
  .cancel-marked { width: 7rem }
  .tools { gap: 0.2rem }
  .tools button { min-width: clamp(2.75rem, 100vw / 12 - 0.2rem, 3.4rem); padding-inline: 0 }
  .tools + .brass { width: 7rem; gap: 0.3rem; padding: 0 0.5rem; font-size: 0.9rem; line-height: 1.1; white-space: normal }

  /* After a win there are three long buttons, whose names may have to take two lines. */
  .night .desk > :is(a, button) { flex: 0 1 auto; padding-block: 0; line-height: 1.1; text-align: center; white-space: normal }

  /* Messages go over the title, and four of them have to fit above the tallest desk. */
  .toasts { --toasts-inset: 0 auto auto 0.25rem; width: calc(100vw - 17rem) }
  .toast { margin-top: 0.2rem; padding-block: 0.15rem; font-size: 0.8rem; line-height: 1.2 }

  /* The advice has no room beside so many buttons, and takes a row of its own. */
  @media (width <= 800px) {
    .map > svg { --masthead-and-desk: 9.25rem }
    .desk:has(.cancel-marked, .forget) { flex-wrap: wrap }
    .advice:has(+ :is(.cancel-marked, .forget)) { flex-basis: 100% }
  }

  /* The masthead has to shrink to fit the longest name of a town. */
  @media (width <= 640px) {
    .map { padding-inline: 0 }
    .masthead { gap: 0.5rem }
    .masthead h1 { font-size: 0.8rem }
    .masthead nav svg { display: none }
  }
}
