.desk {
  display: grid;
  gap: 0.6rem;
  padding: 1rem var(--gutter) var(--gutter);
  border-top: 1px solid var(--rule);
  background: var(--paper);
}

.advice { min-height: 3lh; font: 1.05rem/1.35 var(--font-heading) }
.tools { display: flex; gap: 0.4rem }
.tools button { flex: 1; padding-inline: 0.5rem }
