import test_tabs { BrowserTab, css, open_tab, role, wait }
import ./playing { is_holding, plan_a_win, send, windows }

with test_tabs

fn map() -> Text { css(".map svg") }

// This takes the P of PAL to the gap between the S and the I of SIN, and holds it there.
fn start_dragging() -> BrowserTab {
  tab = open_tab("/")
  tab.point_at(map(), 650.0, 86.0)
  tab.pointer_down()
  tab.point_at(map(), 560.0, 200.0)
  tab.point_at(map(), 390.0, 300.0)
  expect windows(tab) == ["LAD", "AL", "SPIN"] and tab.texts(css(".carried")) == ["P"]
  tab
}

test "a letter settles where it's dropped, and can be dragged on from there" {
  tab = start_dragging()
  tab.pointer_up()
  expect windows(tab) == ["LAD", "AL", "SPIN"] and not is_holding(tab)

  tab.pointer_down()
  tab.point_at(map(), 270.0, 200.0)
  tab.point_at(map(), 220.0, 60.0)
  tab.pointer_up()
  expect windows(tab) == ["LADP", "AL", "SIN"] and tab.count(css(".carried")) == 0
}

test "a letter that's dropped on its own house stays in the hand, as after a click" {
  tab = start_dragging()
  tab.point_at(map(), 696.0, 86.0)
  tab.pointer_up()
  expect windows(tab) == ["LAD", "PAL", "SIN"] and is_holding(tab) and tab.is_disabled("Undo")
}

test "a letter that's dropped on the road goes home" {
  tab = start_dragging()
  tab.point_at(map(), 560.0, 200.0)
  tab.pointer_up()
  expect windows(tab) == ["LAD", "PAL", "SIN"] and not is_holding(tab) and tab.is_disabled("Undo")
}

test "dragging a newcomer back to its own house cancels its van" {
  tab = start_dragging()
  tab.pointer_up()
  tab.pointer_down()
  tab.point_at(map(), 560.0, 200.0)
  tab.point_at(map(), 696.0, 86.0)
  tab.pointer_up()
  expect windows(tab) == ["LAD", "PAL", "SIN"] and not is_holding(tab)
}

test "a letter can't be dropped on a house that's hidden behind the desk" {
  tab = open_tab("/")
  tab.resize(390, 400)
  tab.point_at(map(), 74.0, 86.0)
  tab.pointer_down()
  tab.point_at(map(), 264.0, 150.0)
  tab.point_at(map(), 390.0, 385.0)
  tab.pointer_up()
  expect windows(tab) == ["LAD", "PAL", "SIN"]
}

test "Escape calls off a drag" {
  tab = start_dragging()
  tab.press("escape")
  tab.pointer_up()
  expect windows(tab) == ["LAD", "PAL", "SIN"] and not is_holding(tab)
}

test "a finger can drag a letter past one house to another, unless it's interrupted" {
  tab = open_tab("/")
  tab.finger_down(map(), 650.0, 86.0)
  wait(600ms)
  tab.finger_move(map(), 390.0, 300.0)
  tab.finger_move(map(), 220.0, 60.0)
  expect windows(tab) == ["LADP", "AL", "SIN"]
  if each(true, false) {
    tab.finger_up()
    expect windows(tab) == ["LADP", "AL", "SIN"]
  } else {
    tab.cancel_touch()
    expect windows(tab) == ["LAD", "PAL", "SIN"]
  }

  expect not is_holding(tab)
}

test "a shaky finger picks a letter up as a shaky mouse does, and the next tap counts" {
  tab = open_tab("/")
  tab.finger_down(map(), 650.0, 86.0)
  tab.finger_move(map(), 658.0, 86.0)
  tab.finger_up()
  expect is_holding(tab)
  tab.tap("Turn SIN into SPIN")
  expect windows(tab) == ["LAD", "AL", "SPIN"]
}

test "a letter that was pressed before the bell can't be dragged after it" {
  tab = open_tab("/")
  tab.set_frame_rate(4)
  plan_a_win(tab)
  tab.point_at(map(), 696.0, 86.0)
  tab.pointer_down()
  tab.press("b")
  tab.point_at(map(), 560.0, 200.0)
  tab.point_at(map(), 390.0, 300.0)

  // The newcomers are still in their vans.
  expect tab.count(css("main.moving")) == 1 and windows(tab) == ["AD", "AL", "IN"]
  tab.pointer_up()
  wait(5s)
  expect windows(tab) == ["SAD", "ALL", "PIN"] and tab.count(css(".lit")) == 3
}

test "a letter that was pressed in one town can't be dragged in the next" {
  tab = open_tab("/?town=hamlet-2")
  tab.click("Towns")
  tab.click("1, Vowel End, not begun")
  tab.point_at(map(), 650.0, 86.0)
  tab.pointer_down()
  tab.back()
  tab.point_at(map(), 560.0, 200.0)
  tab.point_at(map(), 390.0, 300.0)
  tab.pointer_up()
  expect windows(tab) == ["MIX", "RUB", "FAT"] and not is_holding(tab)
}

// This drops a letter just below the windows of SIN, on a phone. It gives whether the desk was in
// the way.
fn drop_on_sin(tab: BrowserTab, letter: Str) -> Bool {
  tab.hover(letter)
  tab.pointer_down()
  tab.point_at(map(), 264.0, 150.0)

  // Booking a van may have scrolled the page.
  tab.scroll_by(map(), 0.0, -400.0)
  tab.point_at(map(), 430.0, 385.0)
  (carried, desk) = (tab.bounding_box(css(".carried")), tab.bounding_box(css(".desk")))
  tab.pointer_up()
  carried.y + carried.height / 2.0 > desk.y
}

test "a newcomer that's dropped on the desk keeps its van, though its own house is behind it" {
  tab = open_tab("/")
  tab.resize(390, 440)
  send(tab, "S, letter 1 of SIN", "LAD into SLAD")
  expect drop_on_sin(tab, "S, letter 1 of SIN")
  expect windows(tab) == ["SLAD", "PAL", "IN"] and not is_holding(tab)
}

// The letters go back to their own house, to the one that they're booked for, and to a third.
test "any drop on the desk leaves the plan alone, and the same drop in plain sight doesn't" {
  set_time_limit(120s)
  (letter, in_plain_sight) = each(
    ("S, letter 1 of SIN", "LAD PL SAIN"),
    ("A, letter 2 of PAL", "SLAD PL IAN"),
    ("D, letter 3 of LAD", "SLA PAL IDN"),
  )
  is_hidden = each(true, false)
  tab = open_tab("/")
  tab.resize(390, if is_hidden { 440 } else { 800 })
  send(tab, "S, letter 1 of SIN", "LAD into SLAD")
  send(tab, "A, letter 2 of PAL", "SIN into AIN")
  expect drop_on_sin(tab, letter) == is_hidden
  expect windows(tab).join(" ") == if is_hidden { "SLAD PL AIN" } else { in_plain_sight }
  expect not is_holding(tab)
}

// A displaced van's message is in front of UPON, and the notice that nothing was saved is in front
// of WEEDY.
test "a drop on a message leaves the plan alone, and the same drop once it's gone doesn't" {
  set_time_limit(120s)
  (message, width, height) = each((css(".toast"), 600, 700), (role(:alert), 1280, 520))
  is_dismissed = each(false, true)
  tab = open_tab("/?town=city-1")
  tab.resize(width, height)
  tab.set_storage_full(message == role(:alert))
  tab.click("Hint")
  if message == css(".toast") {
    send(tab, "T, letter 1 of TRUST", "ROGUE into TROGUE")
    send(tab, "P, letter 1 of PLANT", "ROGUE into PROGUE")
    tab.scroll_by(css(".advice"), 0.0, 400.0 + tab.bounding_box(css("main")).y)
  }

  wait(500ms)
  cover = tab.bounding_box(message)
  if is_dismissed { tab.click("Dismiss") }

  tab.hover("C, letter 1 of CLAY")
  tab.pointer_down()
  page = tab.bounding_box(css("main"))
  tab.point_at(css("main"), cover.x + cover.width / 2.0 - page.x, cover.y + 10.0 - page.y)
  tab.pointer_up()
  expect windows(tab)[4] == if is_dismissed { "LAY" } else { "CLAY" }
  expect not is_holding(tab)
}
