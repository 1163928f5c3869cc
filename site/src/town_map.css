/* The countryside spills out of the viewBox, and is cut off here. */
.map { overflow: clip; min-width: 0; min-height: 0; padding: 0 1rem }

svg {
  display: block;
  width: 100%;
  height: 100%;
  overflow: visible;
  stroke-linecap: round;
  stroke-linejoin: round;
  text-anchor: middle;
  user-select: none;
  -webkit-user-select: none;
  -webkit-tap-highlight-color: transparent;
}

/* A house gets the focus when the letter that had it goes. Only the keyboard needs to see that. */
.house { outline: none }
.house:focus-visible { outline: 3px solid var(--ink); outline-offset: 6px; border-radius: 7px }

@media (max-width: 640px) {
  .map { padding: 0 }
}

/* A phone held sideways has no room for so much sky. Two rows of a city's letters reach nearly a third
   as far down as the map is wide, so it's narrowed until they fit between the masthead and the desk.
   Below 33rem they'd be too small to read. */
@media (568px <= width <= 960px) and (height <= 500px) {
  .map > svg {
    --masthead-and-desk: 8rem;
    --widest: max(33rem, 3.1 * (100svh - var(--masthead-and-desk)));
    max-width: var(--widest);
    height: auto;
    margin: calc(-0.045 * min(100vw, var(--widest) + 2rem)) auto 0;
  }
}

/* In a smaller one, the advice may take a row of its own. */
@media (568px <= width <= 800px) and (height <= 500px) {
  .map > svg { --masthead-and-desk: 9.25rem }
}
