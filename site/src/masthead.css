.masthead {
  display: grid;
  gap: 1rem;
  padding: var(--gutter) var(--gutter) 1rem;
  border-bottom: 1px solid var(--rule);
}

h1 { font-size: 2.2rem; line-height: 1.05 }
h1 span { display: block; font-size: 0.72em; font-style: italic; font-weight: 400; color: var(--primary-text) }

/* The town's name is on an enamel road sign. */
hgroup {
  display: grid;
  gap: 0;
  padding: 0.7rem 1rem;
  border-radius: var(--radius);
  outline: 2px solid #fdf7ea;
  outline-offset: -6px;
  background: #2c5a48;
  text-align: center;
}

h2 { font-size: 1.25rem; color: #fff }
hgroup p { margin: 0; font-size: 0.8rem; color: #d3e8dc }

nav { display: flex; margin: -0.5rem 0 }
nav button { flex: auto; padding-inline: 0.4rem }

@media (max-width: 900px), (width <= 960px) and (height <= 500px) {
  .masthead { grid-template-columns: minmax(0, 1fr) auto; gap: 0.1rem 0; padding-block: 0.5rem }
  h1 { font-size: clamp(0.85rem, 4.4vw, 1.4rem); align-self: end }
  h1 span { display: inline; font-size: 1em }

  hgroup {
    display: flex;
    flex-flow: row wrap;
    align-items: baseline;
    gap: 0 0.4rem;
    padding: 0;
    outline: none;
    background: none;
  }

  h2 { font-size: 0.85rem; color: inherit }
  hgroup p { color: var(--muted-foreground) }

  nav { grid-area: 1 / 2 / 3; margin: 0 }
  nav button { flex-direction: column; gap: 0.1rem; font-size: 0.75rem }
}

@media (568px <= width <= 960px) and (height <= 500px) {
  .masthead { display: flex; align-items: center; gap: 0.75rem; padding-block: 0 }
  h1 { align-self: auto; margin: 0; font-size: 1rem; white-space: nowrap }
  hgroup { flex: 1 }
  nav button { flex-direction: row; gap: 0.3rem }
}

/* The smallest need this to fit the longest name of a town in that row. */
@media (568px <= width <= 640px) and (height <= 500px) {
  .masthead { gap: 0.5rem }
  h1 { font-size: 0.8rem }
  nav :global(svg) { display: none }
}
