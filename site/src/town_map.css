/* The countryside spills out of the viewBox, and is cut off here. Its size is in layouts.css. */
.map { overflow: clip; min-width: 0; min-height: 0 }

svg {
  display: block;
  width: 100%;
  overflow: visible;
  stroke-linecap: round;
  stroke-linejoin: round;
  text-anchor: middle;
  user-select: none;
  -webkit-user-select: none;
  -webkit-tap-highlight-color: transparent;
}

/* A house gets the focus when the letter that had it goes. Only the keyboard needs to see that. */
.house { outline: none }
.house:focus-visible { outline: 3px solid var(--ink); outline-offset: 6px; border-radius: 7px }
