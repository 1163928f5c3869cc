import json
import test_tabs { BrowserTab, css, open_blank_tab, open_tab, wait }
import ./places { Place }
import ./plan { Van }
import ./playing { advice, ring, send, send_first_letters_round_city, send_to_gap, windows }
import ./town { Town }

with test_tabs

test "on a phone, a letter moves by two taps, and the map follows a turn of the screen" {
  tab = open_blank_tab()
  tab.add_touch_screen()
  tab.resize(360, 640)
  tab.visit("/")
  tab.tap("P, letter 1 of PAL")
  tab.tap("Turn SIN into SPIN")
  expect windows(tab) == ["LAD", "AL", "SPIN"]
  expect tab.attribute(css(".van"), "transform") == "translate(166.0 376.0)"
  tab.resize(800, 360)
  expect tab.attribute(css(".van"), "transform") == "translate(742.0 156.0)"
}

test "a city fits the window's width, and the bell stays in sight" {
  tab = open_tab("/?town=city-1")
  for (width, height) in [(320, 568), (768, 1024), (1366, 650)] {
    tab.resize(width, height)
    bell = tab.bounding_box("Ring the bell")
    expect not tab.overflows_horizontally(css("html")) and bell.y + bell.height <= F64(height)
  }
}

fn open_sideways(code: Str, width: Int, height: Int) -> BrowserTab {
  tab = open_blank_tab()
  tab.add_touch_screen()
  tab.resize(width, height)
  tab.visit("/?town={code}")
  tab
}

// Whether every match is inside the window, and clear of everything that matches `covers`.
fn is_in_sight(tab: BrowserTab, selector: Str, covers: Str, width: Int, height: Int) -> Bool {
  in_front = tab.bounding_boxes(css(covers))
  tab.bounding_boxes(css(selector)).all(box => {
    is_inside = box.x >= 0.0
      and box.x + box.width <= F64(width)
      and box.y >= 0.0
      and box.y + box.height <= F64(height)
    is_inside and not in_front.any(cover => cover.overlaps(box))
  })
}

test "on a phone held sideways, the letters of TRUST and of CLAY both show" {
  tab = open_sideways("city-1", 844, 390)
  expect is_in_sight(tab, ".house:is(.tint-0, .tint-4) .room", ".masthead, .desk", 844, 390)
  expect tab.bounding_box("T, letter 1 of TRUST").height > 32.0
}

fn expect_room_to_play(tab: BrowserTab, width: Int, height: Int) {
  two_rows = ".house:is(.tint-0, .tint-1, .tint-2, .tint-3, .tint-4, .tint-5, .tint-6) .room"
  expect is_in_sight(tab, two_rows, ".masthead, .desk, .toast", width, height)
  expect is_in_sight(tab, ".advice, .desk :is(button, a)", ".masthead, .toast", width, height)
  expect is_in_sight(tab, "nav button", ".desk, .toast", width, height)
  expect not tab.overflows_horizontally(css("html, .advice, .desk :is(button, a)"))
}

test "small and large phones held sideways show two rows of a city, and every button" {
  set_time_limit(120s)
  (width, height) =
    each((568, 320), (640, 360), (667, 375), (844, 390), (915, 412), (932, 430), (956, 440))
  expect_room_to_play(open_sideways("city-1", width, height), width, height)
}

test "held sideways, two rows of a city, the advice and every button stay in sight all day" {
  set_time_limit(120s)
  city = Place { scale: :city, number: 1 }

  // With every letter at the front of its new word, the night's report is a long one.
  solution = Town(city).solution.vans
  vans = each(solution, solution.map(van => Van { ..van, gap: 0 }))
  tab = open_sideways("city-1", 844, 390)
  tab.store(:local, "journal", `{"entries":{"city-1":{"vans":` + json.encode(vans) + `}}}`)
  expect_room_to_play(tab, 844, 390)
  tab.click("Hint")
  wait(500ms)
  expect_room_to_play(tab, 844, 390)
  ring(tab)
  expect_room_to_play(tab, 844, 390)
  wait(5s)
  expect tab.is_visible("Back to morning")
  expect_room_to_play(tab, 844, 390)
}

const planning_buttons: List<Text> = [
  "Undo", "Clear", "Hint", "Check", "Cancel marked", "Forget hints", "Ring the bell", "Towns",
]

test "with marks and a hint, a phone shows the whole answer and has room for every button" {
  set_time_limit(120s)
  (width, height) = each((320, 568), (844, 390), (667, 375))
  tab = open_tab("/?town=city-1")
  tab.click("Hint")
  send_first_letters_round_city(tab)
  tab.resize(width, height)
  tab.scroll_by(css(".advice"), 0.0, -5000.0)
  check = tab.bounding_box("Check")
  tab.press("c")
  expect advice(tab) == "This plan can't win. Cancel the 10 marked vans."
  expect tab.bounding_box("Check") == check and tab.count(css(".toast")) == 0
  expect not tab.overflows_horizontally(css("html, .advice, .desk button"))

  boxes = planning_buttons.map(name => tab.bounding_box(name)) + [tab.bounding_box(css(".advice"))]
  for box in boxes {
    expect box.x >= 0.0 and box.x + box.width <= F64(width) and box.width >= 44.0
    expect box.y >= 0.0 and box.y + box.height <= F64(height)
    expect boxes.count(other => other.overlaps(box)) == 1
  }

  expect planning_buttons.all(name => tab.is_enabled(name))
  if width == 844 { expect_room_to_play(tab, 844, 390) }

  // A second press on the same spot mustn't forget the hints, since Undo can't bring them back.
  pressed = tab.bounding_box("Cancel marked")
  tab.click("Cancel marked")
  expect not tab.bounding_box("Forget hints").overlaps(pressed)
}

test "held sideways, Hint's longest sentence still leaves two rows of a city in sight" {
  set_time_limit(120s)
  tab = open_sideways("city-1", 844, 390)
  entry = `{"vans":[{"from":3,"leaver":0,"to":4,"gap":0}],"dreamers":[0,1,2,3,4,5,6,7,8,9,10]}`
  tab.store(:local, "journal", `{"entries":{"city-1":` + entry + `}}`)
  tab.click("Hint")
  expect advice(tab).ends_with("Some earlier dreams no longer fit.")
  expect_room_to_play(tab, 844, 390)
}

// Each message is whole in the window, and clear of the menu, the advice and the buttons.
fn expect_messages_in_the_clear(tab: BrowserTab, count: Int, width: Int, height: Int) {
  wait(500ms)
  (messages, kept_clear) =
    (tab.bounding_boxes(css(".toast")), tab.bounding_boxes(css("nav, .desk")))
  expect messages.size == count and not tab.overflows_horizontally(css(".toast"))
  for box in messages {
    expect box.x >= 0.0 and box.x + box.width <= F64(width)
    expect box.y >= 0.0 and box.y + box.height <= F64(height)
    expect not kept_clear.any(other => other.overlaps(box))
  }
}

fn scroll_page(tab: BrowserTab, by: F64) { tab.scroll_by(css(".advice"), 0.0, by) }

test "upright or sideways, a displaced van's message covers neither the menu nor the controls" {
  set_time_limit(120s)
  (width, height) = each((320, 568), (390, 800), (568, 320), (640, 360), (932, 430))
  tab = open_tab("/?town=hamlet-1")
  tab.resize(width, height)
  send(tab, "L, letter 1 of LAD", "SIN into LSIN")
  send(tab, "P, letter 1 of PAL", "SIN into PSIN")
  scroll_page(tab, -5000.0)
  expect tab.is_visible("A house takes in only one letter, so L stays in LAD.")
  expect_messages_in_the_clear(tab, 1, width, height)
}

test "upright, an unreadable save's message and three more clear the tallest desk, wherever the page is" {
  set_time_limit(120s)
  (width, height) = each((320, 568), (390, 800), (768, 1024))
  tab = open_blank_tab()
  tab.resize(width, height)
  tab.store(:local, "journal", "spoiled")
  tab.visit("/?town=city-1")
  expect_messages_in_the_clear(tab, 1, width, height)

  tab.press("h")
  for house in ["RISE", "TRUST", "RISE", "TRUST"] {
    // The messages may be in front of a letter or a gap, so this goes by the keyboard.
    tab.press_in("{Char(house[0])}, letter 1 of {house}", "enter")
    tab.press_in(css(".house[aria-label='ROGUE'] .gap:nth-last-child(1 of .gap)"), "enter")
  }

  tab.press("c")
  expect tab.is_visible("Cancel marked") and tab.is_visible("Forget hints")
  for distance in [-5000.0, 300.0, 5000.0] {
    scroll_page(tab, distance)
    expect_messages_in_the_clear(tab, 4, width, height)
  }
}
