@import "stet/look";
@import "./layouts.css";

@palette { color: #b8432f; gray: warm }

:root {
  --font-heading: "Iowan Old Style", "Palatino Linotype", Georgia, "DejaVu Serif", serif;
  --radius: 10px;
  --ink: #33261f;
  --brass: #f4bf3f;
  --paper: light-dark(#fdf7ea, #191a30);
  --rule: light-dark(#e2d5b8, #363857);
}

/* Each house has a color, which its roof, its van and its van's route share. */
.tint-0 { --tint: #cf4a36 }
.tint-1 { --tint: #2f6fc0 }
.tint-2 { --tint: #8c4fb5 }
.tint-3 { --tint: #c4700a }
.tint-4 { --tint: #0f8582 }
.tint-5 { --tint: #cf4487 }
.tint-6 { --tint: #4a822a }
.tint-7 { --tint: #3d3f8f }
.tint-8 { --tint: #82553a }
.tint-9 { --tint: #56697a }
.tint-10 { --tint: #8f2444 }

main { display: grid; background: var(--paper) }

.map { grid-area: map }
.masthead { grid-area: masthead }
.ledger { grid-area: ledger }
.desk { grid-area: desk }
dialog { background: var(--paper) }
dialog h2 { font: 700 1.5rem var(--font-heading) }

@media (prefers-reduced-motion: reduce) {
  * { animation: none !important; transition: none !important }
}
