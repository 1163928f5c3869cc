import test_tabs { BrowserTab, css, open_blank_tab, open_tab, role, wait }
import ./playing { dreams, is_holding, plan_a_win, windows }

with test_tabs

fn press_all(tab: BrowserTab, names: Str) {
  for name in names.words() { tab.press(name) }
}

test "a town can be won with the keyboard alone, and Undo does nothing after the bell" {
  tab = open_tab("/")
  tab.set_frame_rate(4)
  tab.press_in("P, letter 1 of PAL", "enter")
  press_all(tab, "down right enter")
  expect windows(tab) == ["LAD", "AL", "SPIN"] and tab.is_focused("P, letter 1 of PAL")
  press_all(tab, "left space up space")
  press_all(tab, "right enter right right right right right enter b ctrl+z")
  wait(5s)
  expect windows(tab) == ["SAD", "ALL", "PIN"] and tab.count(css(".lit")) == 3
}

test "the shortcuts do what the rules say" {
  tab = open_tab("/")
  tab.click("Rules")
  expect tab.is_visible(role(:dialog, "How to play"))
  tab.click("Close")
  tab.press_in("P, letter 1 of PAL", "enter")
  press_all(tab, "down escape")
  expect windows(tab) == ["LAD", "PAL", "SIN"] and not is_holding(tab)
  expect tab.is_focused("P, letter 1 of PAL")

  press_all(tab, "enter down enter b")
  expect windows(tab) == ["LAD", "AL", "PSIN"] and tab.count(css("main.morning")) == 1
  press_all(tab, "ctrl+z h")
  expect windows(tab) == ["LAD", "PAL", "SIN"] and dreams(tab) == ["SAD"]
}

test "the arrow keys still work once Undo has sent home the letter that had the focus" {
  tab = open_tab("/")
  tab.press_in("P, letter 1 of PAL", "enter")
  press_all(tab, "down enter ctrl+z right")
  expect tab.is_focused("S, letter 1 of SIN")
}

// Holds an arrow down for one trip round the first town, and counts the houses where it stopped at
// a letter or a gap.
fn houses_reached(tab: BrowserTab, arrow: Str) -> Int {
  var reached = Set<Int>()
  for _ in 0..14 {
    if reached.size == 3 { break }
    tab.press(arrow)
    for house in 0..3 {
      if tab.count(css(".house.tint-{house} :focus")) == 1 { reached.add(house) }
    }
  }

  reached.size
}

type Key = left | right | up | down | enter | escape | undo

test "after any keys on the map, the arrows go on to every house" (
  keys: List<Key>,
  goes_left: Bool,
) {
  set_time_limit(120s)

  // With no sound, this can run in the simulated browser.
  tab = open_blank_tab()
  tab.store(:local, "sound", "false")
  tab.visit("/")
  tab.press_in("P, letter 1 of PAL", "enter")
  press_all(tab, "down enter")
  for key in keys {
    tab.press(if key == :undo { "ctrl+z" } else { key.name })
  }

  expect houses_reached(tab, if goes_left { "left" } else { "right" }) == 3
}

test "the arrows go on to every house when the mouse or another tab has moved the focused letter" {
  set_time_limit(120s)
  tab = open_tab("/")
  tab.press_in("P, letter 1 of PAL", "enter")
  if each(true, false) {
    tab.hover("Turn SIN into SPIN")
  } else {
    press_all(tab, "down enter")
    open_tab("/").click("Clear")
  }

  expect houses_reached(tab, each("left", "right")) == 3
}

test "the arrows stop in a house whose nearest letter was only home in the preview" {
  set_time_limit(120s)
  (leaver, arrow) = each(("P, letter 1 of PAL", "right"), ("L, letter 3 of PAL", "left"))
  tab = open_tab("/")
  tab.press_in(leaver, "enter")
  press_all(tab, "down enter")
  tab.press_in("A, letter 2 of PAL", "enter")
  tab.press("down")
  expect houses_reached(tab, arrow) == 3
}

fn hold(tab: BrowserTab, key: Str, repeats: Int) {
  tab.key_down(key)
  for _ in 0..repeats { tab.key_repeat(key) }
  tab.key_up(key)
}

test "holding H gives one hint, and pressing it again gives the next" {
  tab = open_tab("/?town=city-1")
  hold(tab, "h", 12)
  expect dreams(tab) == ["RUSTY"] and tab.texts(css(".tint-0 .dream")) == ["RUSTY"]
  tab.press("h")
  expect dreams(tab) == ["RUSTY", "ARGUE"]
  expect tab.texts(css(".tint-1 .dream")) == ["ARGUE"]
}

test "each press that asks for a hint gives just one, whichever key it is and however long" {
  set_time_limit(120s)
  (key, repeats) = (each("h", "enter", "space"), each(0, 1, 5))
  tab = open_tab("/?town=village-1")
  tab.focus("Hint")
  for presses in 1..=2 {
    hold(tab, key, repeats)
    expect tab.count(css(".dream")) == presses
  }
}

test "holding Ctrl+Z goes on undoing" {
  tab = open_tab("/")
  plan_a_win(tab)
  tab.key_down("ctrl")
  hold(tab, "z", 1)
  expect windows(tab) == ["LAD", "AL", "PSIN"]
}
