.ledger { display: grid; gap: 0.6rem; align-content: start; overflow-y: auto; padding: 1rem var(--gutter) }

h3, h4 { font: 700 0.75rem var(--font-sans); color: var(--muted-foreground) }
h3 { letter-spacing: 0.08em; text-transform: uppercase }

.convoy { padding: 0.6rem 0.7rem; border: 2px dashed var(--rule); border-radius: var(--radius) }
.closed { border-style: solid }

ol { display: flex; flex-wrap: wrap; gap: 0.45rem 0.3rem; margin: 0.45rem 0 0; padding: 0; list-style: none }
li { margin: 0; font-size: 0.8rem; font-weight: 700; white-space: nowrap }
b { padding: 0.2rem 0.4rem; border-radius: 5px; background: var(--tint); color: #fff; letter-spacing: 0.06em }
mark { position: relative; display: inline-flex; align-items: center; gap: 0.2em; padding: 0 0.3rem; border-radius: 5px; background: var(--brass); color: var(--ink); vertical-align: bottom }
