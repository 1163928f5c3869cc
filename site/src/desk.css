.desk {
  display: grid;
  gap: 0.6rem;
  padding: 1rem var(--gutter) var(--gutter);
  border-top: 1px solid var(--rule);
  outline: none;
  background: var(--paper);
}

.advice { min-height: 3lh; margin: 0; font: 1.05rem/1.35 var(--font-heading) }
.tools { display: flex; gap: 0.4rem; margin: 0; padding: 0; border: 0 }
.tools button { flex: 1; padding-inline: 0.5rem }
.cancel-marked, .forget { padding-inline: 0 }
.tools button, .cancel-marked, .forget { flex-direction: column; gap: 0; min-height: 2.8rem; font-size: 0.8rem }

button, .button { background: color-mix(in oklab, var(--rule) 60%, var(--paper)) }
button:enabled:hover, .button:hover { background: var(--rule) }

.brass { min-height: 3.1rem; font: 700 1.1rem var(--font-heading) }
.brass:not(:disabled) { background: var(--brass); color: var(--ink); box-shadow: 0 3px 0 #b9861a }
.brass:not(:disabled):hover { background: #ffd262 }
.cancel-marked :global(svg) { fill: var(--brass) }

/* Cancel marked and Forget hints share a row, and each keeps its own side of it. */
@media (width > 960px), (width > 900px) and (height > 500px) {
  .desk { grid-template-columns: 5fr 4fr; column-gap: 0.4rem }
  .desk > * { grid-column: 1 / -1 }
  .desk > .cancel-marked { grid-column: 1 }
  .desk > .forget { grid-column: 2 }
}

@media (max-width: 900px), (width <= 960px) and (height <= 500px) {
  .desk { position: sticky; bottom: 0; display: flex; flex-wrap: wrap; gap: 0.4rem; padding-top: 0.5rem }
  .desk > * { flex: auto }
  .advice { width: 100%; min-height: 2lh; font-size: 0.95rem }
  .advice:has(+ .forget) { width: calc(100% - 6.5rem) }
  .forget { flex: none; align-self: end; width: 6rem }
  .cancel-marked { width: calc(100% - 6.5rem) }
  .cancel-marked:not(:has(+ .forget)) { width: 100% }
  .brass { min-height: 2.8rem; font-size: 1rem }
}

/* On a phone, the bell has room beside the tools only if its name takes two lines. */
@media (max-width: 400px), (568px <= width <= 960px) and (height <= 500px) {
  .tools { gap: 0.2rem }
  .tools button { min-width: 2.75rem; padding-inline: 0 }
  .tools + .brass { width: 7rem; gap: 0.3rem; padding: 0 0.5rem; font-size: 0.9rem; line-height: 1.1; white-space: normal }
}

@media (max-width: 350px) {
  .tools + .brass { width: 5rem }
  .tools + .brass :global(svg) { display: none }
}

@media (568px <= width <= 960px) and (height <= 500px) {
  .desk { flex-wrap: nowrap; align-items: end; justify-content: end; padding-block: 0.3rem 0.5rem }
  .desk > * { flex: none }
  .desk > .advice { flex: 1 0 10rem; align-self: center; min-height: 0; font-size: 0.9rem; line-height: 1.2 }
  .desk > button.cancel-marked { width: 7rem }
  .tools button { min-width: clamp(2.75rem, 100vw / 12 - 0.2rem, 3.4rem) }

  /* After a win there are three long buttons, whose names may have to take two lines. */
  :global(.night) .desk > :is(a, button) { flex: 0 1 auto; padding-block: 0; line-height: 1.1; text-align: center; white-space: normal }
}

/* A smaller phone that's held sideways has no room for the advice beside so many buttons. */
@media (568px <= width <= 800px) and (height <= 500px) {
  .desk:has(.cancel-marked, .forget) { flex-wrap: wrap }
  .desk > .advice:has(+ :is(.cancel-marked, .forget)) { flex-basis: 100% }
}
