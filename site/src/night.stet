// The dark that falls over the map, and the lights that shine through it.
import ./scenery { horizon }
import ./streets { Area }

pub view Darkness(bounds: Area) {
  <g class="darkness" aria-hidden="true">
    <radialGradient id="lamplight">
      <stop offset="0" stop-color="#ffc95c" stop-opacity="0.85"/>
      <stop offset="0.5" stop-color="#ffb347" stop-opacity="0.32"/>
      <stop offset="1" stop-color="#ffb347" stop-opacity="0"/>
    </radialGradient>
    <pattern id="stars" width="310" height="130" patternUnits="userSpaceOnUse">
      <path class="bright-stars" d="M 24 84 h 0 M 138 22 h 0 M 232 68 h 0"/>
      <path
        class="faint-stars"
        d="M 66 38 h 0 M 98 98 h 0 M 171 76 h 0 M 199 118 h 0 M 283 92 h 0 M 270 14 h 0"
      />
    </pattern>
    <rect class="veil" x={-horizon} y={-horizon} width={3.0 * horizon} height={2.0 * horizon}/>
    <g class="heavens">
      <rect
        fill="url(#stars)"
        x={-horizon}
        y={-horizon - 22.0}
        width={3.0 * horizon}
        height={horizon}
      />
      <path
        class="moon"
        d="M {bounds.width * 0.7} -64 a 21 21 0 1 0 21 28 a 19 19 0 0 1 -21 -28 z"
      />
    </g>
  </g>
}

pub view Lamplight() {
  <g class="lamplight" aria-hidden="true">
    <ellipse fill="url(#lamplight)" cy="92" rx="170" ry="105"/>
    <path class="open-door" d="M -11 138 v -13 a 11 11 0 0 1 22 0 v 13 z"/>
    <path class="spill" d="M -11 138 h 22 l 9 34 h -40 z"/>
  </g>
}

pub view Fireworks(bounds: Area) {
  <g class="fireworks" aria-hidden="true">
    for rocket in 0..6 {
      x = bounds.width * (0.08 + 0.165 * F64(rocket))
      <g class="tint-{rocket}" transform="translate({x} {-22 - rocket % 3 * 20})">
        <g class="burst" style.animation-delay="{rocket * 5 % 7 * 370}ms">
          for spark in 0..14 {
            <path d="M 16 0 h 3 m 8 0 h 13 m 7 0 h 0" transform="rotate({spark * 360 / 14})"/>
          }
        </g>
      </g>
    }
  </g>
}
