.sill { fill: color-mix(in oklab, var(--tint) 70%, #33261f) }
.pane { fill: #fffdf7; stroke: color-mix(in oklab, var(--tint) 70%, #33261f); stroke-width: 1.6 }
.letter { fill: var(--ink); font: 700 29px var(--font-heading) }
