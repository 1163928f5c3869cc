.atlas { width: min(36rem, 100% - 1.5rem) }
.tally { margin-bottom: 0.75rem; color: var(--muted-foreground) }
.places { display: grid; grid-template-columns: repeat(auto-fill, minmax(2.8rem, 1fr)); gap: 0.3rem }

a { padding: 3px; border-radius: 6px; text-decoration: none }
a:hover, a[aria-current] { box-shadow: 0 0 0 2px var(--primary) }

/* Each place is a little house. */
.place {
  display: grid;
  place-items: center;
  aspect-ratio: 1;
  padding-top: 0.55em;
  clip-path: polygon(50% 0, 100% 40%, 90% 40%, 90% 100%, 10% 100%, 10% 40%, 0 40%);
  background: var(--rule);
  color: var(--foreground);
  font-size: 0.9rem;
  font-weight: 700;
}

.begun { background: #2f6fc0; color: #fff }
.lights_on { background: var(--brass); color: var(--ink) }
.grand_loop { background: linear-gradient(#cf4a36 40%, var(--brass) 40%); color: var(--ink); padding-top: 1em }

.legend, .legend > span { display: flex; align-items: center; gap: 1rem; font-size: 0.85rem }
.legend > span { gap: 0.35rem }
.legend .place { width: 1.2rem; padding: 0 }

/* Forced colors take backgrounds and shadows away, so here the houses differ in how much of them is
   filled in: nothing, the outline, the whole, or all but the roof. */
@media (forced-colors: active) {
  a:hover, a[aria-current] { forced-color-adjust: none; background: none; border: 2px solid Highlight; padding: 1px; box-shadow: none }
  .place { forced-color-adjust: none; position: relative; background: CanvasText; color: Canvas }
  .untouched { background: none }
  .untouched, .begun { color: CanvasText }
  :is(.begun, .grand_loop)::before { content: ""; position: absolute; inset: 0; z-index: -1; background: Canvas }
  .begun::before { clip-path: polygon(50% 9%, 83% 36%, 83% 93%, 17% 93%, 17% 36%) }
  .grand_loop::before { clip-path: polygon(50% 9%, 83% 36%, 83% 42%, 17% 42%, 17% 36%) }
}
