.route { fill: none; pointer-events: none }
.casing { stroke: #fffdf7; stroke-width: 9 }
.line { stroke: var(--tint); stroke-width: 6 }
.arrow { fill: var(--tint); stroke: var(--tint); stroke-width: 2 }

.current {
  stroke: #ffffffcc;
  stroke-width: 2.4;
  stroke-dasharray: 1 15;
  animation: flow 12s ease-out;
}

/* After dark, the routes become strings of lights. */
:global(.night) .casing { stroke: var(--tint); stroke-opacity: 0.25; stroke-width: 13 }
:global(.night) .current { stroke: #ffe9a0; stroke-width: 3.4; animation-name: chase }

.van[aria-disabled="true"] { pointer-events: none }
.wheels { stroke: #2b2530; stroke-width: 5 }
.cab { fill: #fffdf7; stroke: var(--tint); stroke-width: 1.6 }
.windshield { fill: #4d6b82 }
.box { fill: var(--tint); stroke: #fffdf7; stroke-width: 1.6 }
.cargo { fill: #fff; font: 700 22px var(--font-heading) }
.headlights { fill: #ffe9a070; animation: switch-on 1s 2s backwards }
:global(.night) .van { filter: brightness(0.62) }
:global(.night) .cargo { visibility: hidden }

/* A van that Check has marked has a warning sign, and its route is broken up. */
.warning-sign { fill: var(--brass); stroke: var(--ink); stroke-width: 2.4 }
.exclamation { stroke-width: 4 }
.marked .line { stroke-dasharray: 6 14 }
.marked .current { visibility: hidden }

.cancel { fill: var(--ink); stroke: #fff; stroke-width: 1.8; opacity: 0 }
.van[tabindex="0"]:is(:hover, :focus-visible) .cancel { opacity: 1 }
.van:focus-visible .box { stroke: var(--ink); stroke-width: 4 }

@media (hover: none) {
  .van[tabindex="0"] .cancel { opacity: 1 }
}

@keyframes flow { to { stroke-dashoffset: -240 } }
@keyframes chase { to { stroke-dashoffset: -480 } }
@keyframes switch-on { from { opacity: 0 } }
