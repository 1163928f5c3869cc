.darkness, .lamplight, .fireworks { pointer-events: none }

.veil { fill: transparent; transition: fill 500ms }
:global(.moving) .veil { fill: #101646b8; animation: dusk 4200ms linear }
:global(.night) .veil { fill: #101646b8 }

.heavens { opacity: 0 }
:global(.night) .heavens { opacity: 1; transition: opacity 1200ms }
.bright-stars { stroke: #fff7d6; stroke-width: 3.2 }
.faint-stars { stroke: #d5dcff; stroke-width: 1.8 }
.moon { fill: #fff3c4 }

.lamplight { animation: switch-on 500ms var(--light-delay) backwards }
.open-door { fill: #ffe08a }
.spill { fill: #ffe08a66 }

.burst {
  stroke: color-mix(in oklab, var(--tint) 45%, #fff6d0);
  stroke-width: 3;
  opacity: 0;
  animation: burst 2600ms ease-out 4;
}

@keyframes dusk {
  0%, 25% { fill: #ff9a3c00 }
  60% { fill: #d8552f45 }
}

@keyframes switch-on { from { opacity: 0 } }

@keyframes burst {
  0% { scale: 0.1; opacity: 1 }
  35% { opacity: 1 }
  65%, 100% { scale: 1.2; translate: 0 10px; opacity: 0 }
}
