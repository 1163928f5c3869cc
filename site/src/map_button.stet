// SVG has no button, so this gives a group the role and the keys of one.
pub view MapButton(label: Str, is_enabled: Bool = true, children: view(), on.press, ...g) {
  fn press() {
    if is_enabled { on.press() }
  }

  <g
    class="map-button"
    role="button"
    aria-label={label}
    aria-disabled={not is_enabled}
    tabindex={if is_enabled { 0 } else { -1 }}
    on.click={
      event.stop_propagation()
      press()
    }
    on.keydown.enter={press()}
    on.keydown.space.prevent={press()}
    ...
  >
    children()
  </g>
}
