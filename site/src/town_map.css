/* The countryside spills out of the viewBox, and is cut off here. */
.map { overflow: clip; min-width: 0; min-height: 0; padding: 0 1rem }

svg {
  display: block;
  width: 100%;
  height: 100%;
  overflow: visible;
  stroke-linecap: round;
  stroke-linejoin: round;
  text-anchor: middle;
  user-select: none;
  -webkit-user-select: none;
  -webkit-tap-highlight-color: transparent;
}

/* A house gets the focus when the letter that had it goes. Only the keyboard needs to see that. */
.house { outline: none }
.house:focus-visible { outline: 3px solid var(--ink); outline-offset: 6px; border-radius: 7px }

@media (max-width: 640px) {
  .map { padding: 0 }
}

/* A phone held sideways has no room for so much sky. */
@media (640px < width <= 900px) and (height <= 500px) {
  .map > svg { margin-top: -4.5vw; height: auto }
}
