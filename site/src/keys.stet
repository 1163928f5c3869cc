// The keyboard's shortcuts, and the arrow keys on the map.
import widgets/shortcuts { Command }
import ./day
import ./game
import ./hand
import ./screen

pub type Shortcut = put_back | undo | hint | check | ring_bell

pub const commands: List<Command<Shortcut>> = [
  Command { id: :put_back, label: "Put a letter back", keys: "escape" },
  Command { id: :undo, label: "Undo", keys: "mod+z" },
  Command { id: :hint, label: "Hint", keys: "h" },
  Command { id: :check, label: "Check", keys: "c" },
  Command { id: :ring_bell, label: "Ring the bell", keys: "b" },
]

var listener = shortcuts.Listener()

pub fn run_shortcut(event: KeyEvent) {
  if day.hour != :morning { return }
  shortcut = @listener.press(event, commands) else return

  // A key that's held down would give the whole town away, or keep the page busy searching.
  if shortcut is :hint | :check and event.repeat { return }

  // The focus may be on a gap, and the gaps go when the letter is put back.
  if hand.held is some(tenant) { Window.focus(tenant.element_id()) }
  hand.put_back()
  match shortcut {
    :put_back => {}
    :undo => game.step_back()
    :hint => game.give_hint()
    :check => game.check()
    :ring_bell => day.ring_bell()
  }
}

pub fn move_focus(event: KeyEvent, house: Size) {
  if event.alt or event.ctrl or event.meta { return }
  match event.key {
    "ArrowLeft" => focus_beside(-1)
    "ArrowRight" => focus_beside(1)
    "ArrowUp" => focus_across_street(house, -1)
    "ArrowDown" => focus_across_street(house, 1)
    else => return
  }

  event.prevent_default()
}

// This goes through the letters and gaps in reading order, from one house into the next.
fn focus_beside(step: Int) {
  // A house gets the focus itself when the letter that had it goes, and an arrow then steps inside.
  inside = ".house:focus [tabindex='0']"
  count = Window.find(inside, "").size
  if count > 0 {
    return Window.focus_match(inside, if step > 0 { 0 } else { count - 1 })
  }

  selector = ".house :is([tabindex='0'], :focus)"
  stops = Window.find(selector, "")
  current = stops.find_where(((_, has_focus)) => has_focus) else return
  Window.focus_match(selector, (current + step).floor_mod(stops.size))
}

fn focus_across_street(house: Size, rows_down: Int) {
  neighbor = screen.layout.house_across(house, rows_down) else return
  Window.focus_match(".house.tint-{neighbor} [tabindex='0']", 0)
}
