.shadow { fill: #2c2a1e20 }
.doorstep { fill: #f6eedb }
.chimney { fill: #9b6a55 }
.wall { fill: color-mix(in oklab, var(--tint) 22%, #fffbf4) }
.roof { fill: var(--tint); stroke: var(--tint); stroke-width: 5 }
.shingle { fill: none; stroke: #00000024; stroke-width: 1.3 }
.door { fill: var(--tint) }
.knob { fill: var(--brass) }
.shrub { fill: #5fa45c }
.blossoms { stroke: color-mix(in oklab, var(--tint) 25%, #fff); stroke-width: 4.5 }

.plate { fill: color-mix(in oklab, var(--tint) 55%, #1c1420) }
.morning-word { fill: #fff; font-size: 16px; font-weight: 700; letter-spacing: 2.5px }
.leaving { fill-opacity: 0.45 }
