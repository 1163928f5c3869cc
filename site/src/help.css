.help { width: min(32rem, 100% - 1.5rem) }
li + li { margin-top: 0.4rem }

.example {
  display: flex;
  justify-content: center;
  align-items: center;
  gap: 0.12em;
  font: 700 clamp(1.1rem, 5vw, 1.6rem) var(--font-heading);
}

.example span { margin-inline: 0.4em }

.example b {
  width: 1.5em;
  border: 1px solid #33261f66;
  border-bottom-width: 4px;
  border-radius: 7px;
  background: var(--tint, #fffdf7);
  color: var(--ink);
  line-height: 1.6;
  text-align: center;
}

.example :is(.tint-0, .tint-1) { color: #fff }
