.desk {
  display: grid;
  gap: 0.6rem;
  padding: 1rem var(--gutter) var(--gutter);
  border-top: 1px solid var(--rule);
  outline: none;
  background: var(--paper);
}

.advice { min-height: 3lh; font: 1.05rem/1.35 var(--font-heading) }
.tools { display: flex; gap: 0.4rem; margin: 0; padding: 0; border: 0 }
.tools button { flex: 1; flex-direction: column; gap: 0; min-height: 2.8rem; padding-inline: 0.5rem; font-size: 0.8rem }

button, .button { background: color-mix(in oklab, var(--rule) 60%, var(--paper)) }
button:enabled:hover, .button:hover { background: var(--rule) }

.brass { min-height: 3.1rem; font: 700 1.1rem var(--font-heading) }
.brass:not(:disabled) { background: var(--brass); color: var(--ink); box-shadow: 0 3px 0 #b9861a }
.brass:not(:disabled):hover { background: #ffd262 }

@media (max-width: 900px) {
  .desk { position: sticky; bottom: 0; display: flex; flex-wrap: wrap; gap: 0.4rem; padding-top: 0.5rem }
  .desk > * { flex: auto }
  .advice { width: 100%; min-height: 2lh; font-size: 0.95rem }
  .advice:has(+ .forget) { width: calc(100% - 6.5rem) }
  .forget { flex: none; align-self: end; width: 6rem; padding-inline: 0 }
  .forget { flex-direction: column; gap: 0; min-height: 2.8rem; font-size: 0.8rem }
  .brass { min-height: 2.8rem; font-size: 1rem }
}

@media (640px < width <= 900px) and (height <= 500px) {
  .desk { align-items: end; padding-block: 0.3rem 0.5rem }
  .desk > * { flex: none }
  .desk > .advice { flex: 1 1 10rem; align-self: center; min-height: 0; margin: 0; font-size: 0.9rem; line-height: 1.2 }
  .tools button { min-width: 3.4rem }
}
