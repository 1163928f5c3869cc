.sign { --board: #fffdf7; --paint: #5b4a3e; pointer-events: none }
.new_word { --board: #25713f; --paint: #fff }
.same_word, .not_a_word { --board: #3d3340; --paint: #ffd9cf }

rect { fill: var(--board); stroke: #33261f55 }
text { fill: var(--paint); font-size: 14.5px; font-weight: 700 }

.dream { pointer-events: none }
.dream :is(ellipse, circle) { fill: #fff; stroke: var(--tint); stroke-width: 1.6 }
.dream text { fill: var(--ink); font: italic 700 17px var(--font-heading) }
