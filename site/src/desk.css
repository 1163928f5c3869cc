/* How these are arranged, and how large, is in layouts.css. */
.desk { padding-inline: var(--gutter); border-top: 1px solid var(--rule); outline: none; background: var(--paper) }

.advice { margin: 0; font-family: var(--font-heading) }
.tools { display: flex; margin: 0; padding: 0; border: 0 }
.tools button { flex: 1 }
.cancel-marked, .forget { padding-inline: 0 }
.tools button, .cancel-marked, .forget { flex-direction: column; gap: 0; min-height: 2.8rem; font-size: 0.8rem }

button, .button { background: color-mix(in oklab, var(--rule) 60%, var(--paper)) }
button:enabled:hover, .button:hover { background: var(--rule) }

.brass { font-family: var(--font-heading); font-weight: 700; line-height: normal }
.brass:not(:disabled) { background: var(--brass); color: var(--ink); box-shadow: 0 3px 0 #b9861a }
.brass:not(:disabled):hover { background: #ffd262 }
.cancel-marked :global(svg) { fill: var(--brass) }
