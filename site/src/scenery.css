.sky { fill: #c4e6f2 }
.sun { fill: #ffd45e; stroke: #fff1bd99; stroke-width: 16; paint-order: stroke }
.cloud { fill: #fff; opacity: 0.9 }

.far-hills { fill: #93c79d }
.grass { fill: #b5d98f }
.tuft { fill: none; stroke: #94c171; stroke-width: 1.6 }
.daisy { fill: #fffbe8 }
.curb { fill: none; stroke: #d3c39e }
.road { fill: none; stroke: #f6eedb }

.shadow { fill: #2c4a1e26 }
.trunk { fill: #8a6242 }
.pine { fill: #3f8563; stroke: #3f8563; stroke-width: 4 }
.leaves { fill: #5fa45c }
.sunlit-leaves { fill: #77b76a }
.apples { stroke: #e2513f; stroke-width: 7 }
.fence { stroke: #fffaf0; stroke-width: 3.5 }

.pond { fill: #8ccbe0; stroke: #e6e2b8; stroke-width: 5 }
.ripple { stroke: #d8f1f8; stroke-width: 2.5 }
.duck { fill: #fff }
.beak { fill: #f29a2e }

.square { fill: #e9ddc0 }
.stone { fill: #dcc7a4 }
.ledge { stroke: #b99f78; stroke-width: 5 }
.spire { fill: #56677d; stroke: #56677d; stroke-width: 3 }
.arch { fill: #55463f }
.bell { fill: var(--brass) }
.clock { fill: #fffaf0; stroke: #55463f; stroke-width: 2.5 }
.clock-hand { stroke: #55463f; stroke-width: 2.2 }

:global(.moving) .bell { animation: swing 700ms ease-in-out 3 }
:global(.moving) :is(.sky, .sun, .hour, .cloud, .duck) { transition: all 4200ms ease-in }
:global(main:not(.morning)) .sky { fill: #4a4fa6 }
:global(main:not(.morning)) .sun { translate: 90px 110px }
:global(main:not(.morning)) .hour { rotate: 330deg }
:global(main:not(.morning)) .cloud { opacity: 0.2; translate: 120px 0 }
:global(main:not(.morning)) .duck { translate: 48px 8px }

@keyframes swing { 25% { rotate: 28deg } 75% { rotate: -28deg } }
