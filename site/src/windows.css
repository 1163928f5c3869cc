.sill { fill: color-mix(in oklab, var(--tint) 70%, #33261f) }
.pane { fill: #fffdf7; stroke: color-mix(in oklab, var(--tint) 70%, #33261f); stroke-width: 1.6 }
.letter { fill: var(--ink); font: 700 29px var(--font-heading) }

.room, .tile { transition: translate 160ms, scale 160ms, rotate 160ms }
.room[tabindex="0"] { touch-action: none }
.room:focus-visible .pane { stroke: var(--ink); stroke-width: 5 }

@media (hover: hover) {
  .room[tabindex="0"]:hover .tile { scale: 1.08 }
}

:is(.newcomer, .carried, [aria-pressed="true"]) .pane { fill: var(--tint) }
:is(.newcomer, .carried, [aria-pressed="true"]) .letter { fill: #fff }
[aria-pressed="true"] .tile { translate: 0 -7px; rotate: -6deg; scale: 1.08 }

.carried { pointer-events: none }
.carried .tile { rotate: -8deg; filter: drop-shadow(0 6px 4px #0005) }

/* Over a house, the letter shows at the window that it would take instead. */
.carried.aimed .tile { scale: 0 }

/* A newcomer's window is empty while its van is on the road. */
:global(.moving) .newcomer .letter { visibility: hidden }
:global(.moving) .newcomer .pane { fill: #2a2f52 }

:global(.unlit) .room .pane { fill: #2a2f52 }
:global(.unlit) .room .letter { fill: #a9b0d6 }
:global(.lit) .room .pane { fill: #ffe28f; animation: light-window 400ms var(--light-delay) backwards }
:global(.lit) .room .letter { fill: #4a2a10 }

@keyframes light-window { from { fill: #2a2f52 } }

.reach { fill: transparent }
.marker { pointer-events: none }
.marker.passed-over { opacity: 0 }
.pin { fill: #fff; stroke: var(--tint); stroke-width: 2 }
.plus { stroke: var(--tint); stroke-width: 2.4 }
