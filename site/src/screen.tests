import test_tabs { BrowserTab, css, open_blank_tab, open_tab, wait }
import ./helpers { van }
import ./places { Place }
import ./plan { Van }
import ./playing { advice, ring, send, send_first_letters_round_city, send_to_gap, windows }
import ./saves { SavedTown, every_city_house, save_of, store_save }
import ./town { Town }

with test_tabs

test "on a phone, a letter moves by two taps, and the map follows a turn of the screen" {
  tab = open_blank_tab()
  tab.add_touch_screen()
  tab.resize(360, 640)
  tab.visit("/")
  tab.tap("P, letter 1 of PAL")
  tab.tap("Turn SIN into SPIN")
  expect windows(tab) == ["LAD", "AL", "SPIN"]
  expect tab.attribute(css(".van"), "transform") == "translate(166.0 376.0)"
  tab.resize(800, 360)
  expect tab.attribute(css(".van"), "transform") == "translate(742.0 156.0)"
}

test "a city fits the window's width, and the bell stays in sight" {
  tab = open_tab("/?town=city-1")
  for (width, height) in [(320, 568), (768, 1024), (1366, 650)] {
    tab.resize(width, height)
    bell = tab.bounding_box("Ring the bell")
    expect not tab.overflows_horizontally(css("html")) and bell.y + bell.height <= F64(height)
  }
}

fn open_sideways(code: Str, width: Int, height: Int) -> BrowserTab {
  tab = open_blank_tab()
  tab.add_touch_screen()
  tab.resize(width, height)
  tab.visit("/?town={code}")
  tab
}

// Whether every match is inside the window, and clear of everything that matches `covers`.
fn is_in_sight(tab: BrowserTab, selector: Str, covers: Str, width: Int, height: Int) -> Bool {
  in_front = tab.bounding_boxes(css(covers))
  tab.bounding_boxes(css(selector)).all(box => {
    is_inside = box.x >= 0.0
      and box.x + box.width <= F64(width)
      and box.y >= 0.0
      and box.y + box.height <= F64(height)
    is_inside and not in_front.any(cover => cover.overlaps(box))
  })
}

test "on a phone held sideways, the letters of TRUST and of CLAY both show" {
  tab = open_sideways("city-1", 844, 390)
  expect is_in_sight(tab, ".house:is(.tint-0, .tint-4) .room", ".masthead, .desk", 844, 390)
  expect tab.bounding_box("T, letter 1 of TRUST").height > 32.0
}

fn expect_room_to_play(tab: BrowserTab, width: Int, height: Int) {
  two_rows = ".house:is(.tint-0, .tint-1, .tint-2, .tint-3, .tint-4, .tint-5, .tint-6) .room"
  expect is_in_sight(tab, two_rows, ".masthead, .desk, .toast", width, height)
  expect tab.bounding_box("R, letter 2 of TRUST").height >= 20.0
  expect_controls_in_sight(tab, width, height)
}

fn expect_controls_in_sight(tab: BrowserTab, width: Int, height: Int) {
  expect is_in_sight(tab, ".advice, .desk :is(button, a)", ".masthead, .toast", width, height)
  expect is_in_sight(tab, "nav button", ".desk, .toast", width, height)
  expect not tab.overflows_horizontally(css("html, .advice, .desk :is(button, a)"))
}

test "small and large phones held sideways show two rows of a city, and every button" {
  set_time_limit(120s)
  (width, height) =
    each((568, 320), (640, 360), (667, 375), (844, 390), (915, 412), (932, 430), (956, 440))
  expect_room_to_play(open_sideways("city-1", width, height), width, height)
}

test "held sideways, two rows of a city, the advice and every button stay in sight all day" {
  set_time_limit(120s)
  city = Place { scale: :city, number: 1 }

  // With every letter at the front of its new word, the night's report is a long one.
  solution = Town(city).solution.vans
  vans = each(solution, solution.map(van => Van { ..van, gap: 0 }))
  tab = open_sideways("city-1", 844, 390)
  store_save(tab, save_of([("city-1", SavedTown { vans })]))
  expect_room_to_play(tab, 844, 390)
  tab.click("Hint")
  wait(500ms)
  expect_room_to_play(tab, 844, 390)
  ring(tab)
  expect_room_to_play(tab, 844, 390)
  wait(5s)
  expect tab.is_visible("Back to morning")
  expect_room_to_play(tab, 844, 390)
}

const planning_buttons: List<Text> = [
  "Undo", "Clear", "Hint", "Check", "Cancel marked", "Forget hints", "Ring the bell", "Towns",
]

test "with marks and a hint, a phone shows the whole answer and has room for every button" {
  set_time_limit(120s)
  (width, height) = each((320, 568), (844, 390), (667, 375))
  tab = open_tab("/?town=city-1")
  tab.click("Hint")
  send_first_letters_round_city(tab)
  tab.resize(width, height)
  tab.scroll_by(css(".advice"), 0.0, -5000.0)
  check = tab.bounding_box("Check")
  tab.press("c")
  expect advice(tab) == "This plan can't win. Cancel the 10 marked vans."
  expect tab.bounding_box("Check") == check and tab.count(css(".toast")) == 0
  expect not tab.overflows_horizontally(css("html, .advice, .desk button"))

  boxes = planning_buttons.map(name => tab.bounding_box(name)) + [tab.bounding_box(css(".advice"))]
  for box in boxes {
    expect box.x >= 0.0 and box.x + box.width <= F64(width) and box.width >= 44.0
    expect box.y >= 0.0 and box.y + box.height <= F64(height)
    expect boxes.count(other => other.overlaps(box)) == 1
  }

  expect planning_buttons.all(name => tab.is_enabled(name))
  if width == 844 { expect_room_to_play(tab, 844, 390) }

  // A second press on the same spot mustn't forget the hints, since Undo can't bring them back.
  pressed = tab.bounding_box("Cancel marked")
  tab.click("Cancel marked")
  expect not tab.bounding_box("Forget hints").overlaps(pressed)
}

test "held sideways, Hint's longest sentence still leaves two rows of a city in sight" {
  set_time_limit(120s)
  tab = open_sideways("city-1", 844, 390)
  town = SavedTown { vans: [van(3, 0, 4, 0)], dreamers: every_city_house }
  store_save(tab, save_of([("city-1", town)]))
  tab.click("Hint")
  expect advice(tab).ends_with("Some earlier dreams no longer fit.")
  expect_room_to_play(tab, 844, 390)
}

// Each message is whole in the window, and clear of the menu, the advice and the buttons.
fn expect_messages_in_the_clear(tab: BrowserTab, count: Int, width: Int, height: Int) {
  (messages, kept_clear) =
    (tab.bounding_boxes(css(".toast")), tab.bounding_boxes(css("nav, .desk")))
  expect messages.size == count and not tab.overflows_horizontally(css(".toast"))
  for box in messages {
    expect box.x >= 0.0 and box.x + box.width <= F64(width)
    expect box.y >= 0.0 and box.y + box.height <= F64(height)
    expect not kept_clear.any(other => other.overlaps(box))
  }
}

fn scroll_page(tab: BrowserTab, by: F64) { tab.scroll_by(css(".advice"), 0.0, by) }

test "upright or sideways, a displaced van's message covers neither the menu nor the controls" {
  set_time_limit(120s)
  (width, height) = each((320, 568), (390, 800), (568, 320), (640, 360), (932, 430))
  tab = open_tab("/?town=hamlet-1")
  tab.resize(width, height)
  send(tab, "L, letter 1 of LAD", "SIN into LSIN")
  send(tab, "P, letter 1 of PAL", "SIN into PSIN")
  scroll_page(tab, -5000.0)
  expect tab.is_visible("A house takes in only one letter, so L stays in LAD.")
  wait(500ms)
  expect_messages_in_the_clear(tab, 1, width, height)
}

// In city-1, this displaces three vans, and then makes the desk as tall as it gets.
fn pile_up_messages(tab: BrowserTab) {
  tab.press("h")
  for house in ["RISE", "TRUST", "RISE", "TRUST"] {
    // The messages may be in front of a letter or a gap, so this goes by the keyboard.
    tab.press_in("{Char(house[0])}, letter 1 of {house}", "enter")
    tab.press_in(css(".house[aria-label='ROGUE'] .gap:nth-last-child(1 of .gap)"), "enter")
  }

  tab.press("c")
  expect tab.is_visible("Cancel marked") and tab.is_visible("Forget hints")
  wait(500ms)
}

test "upright, an unreadable save's message and three more clear the tallest desk, wherever the page is" {
  set_time_limit(120s)
  (width, height) = each((320, 568), (390, 800), (768, 1024))
  tab = open_blank_tab()
  tab.resize(width, height)
  store_save(tab, "spoiled")
  tab.visit("/?town=city-1")
  wait(500ms)
  expect_messages_in_the_clear(tab, 1, width, height)
  pile_up_messages(tab)
  for distance in [-5000.0, 300.0, 5000.0] {
    scroll_page(tab, distance)
    expect_messages_in_the_clear(tab, 4, width, height)
  }
}

// These are the moments that need the most room for the heading, the advice or the buttons.
type Scene = morning | longest_hint | marks | messages | dark_night | won_city | won_borough

fn open_scene(scene: Scene, has_touch_screen: Bool) -> BrowserTab {
  place = if scene == :won_borough {
    Place { scale: :borough, number: 42 }
  } else {
    Place { scale: :city, number: 1 }
  }

  solution = Town(place).solution.vans
  vans = match scene {
    :morning | :messages => List<Van>()
    :longest_hint => [van(3, 0, 4, 0)]
    :marks | :dark_night => List.filled_by(11, house => van(house, 0, (house + 1) % 11, 0))
    :won_city | :won_borough => solution
  }

  dreamers: List<Int> = if scene is :longest_hint | :marks { every_city_house } else { [] }
  journal = save_of([(place.code(), SavedTown { vans, dreamers })])
  tab = open_blank_tab()
  if has_touch_screen { tab.add_touch_screen() }
  tab.set_reduced_motion(true)
  store_save(tab, if scene == :messages { "spoiled" } else { journal })

  // Unmute is wider than Mute.
  tab.store(:local, "sound", "false")
  tab.visit("/?town={place.code()}")
  match scene {
    :morning => {}
    :longest_hint | :marks => tab.click("Hint")
    :messages => pile_up_messages(tab)
    :dark_night | :won_city | :won_borough => tab.click("Ring the bell")
  }

  tab
}

fn is_one_row(tab: BrowserTab, selector: Str) -> Bool {
  boxes = tab.bounding_boxes(css(selector))
  boxes.all(box => boxes.all(other => box.y < other.y + other.height))
}

// The range is tried at its ends, on both sides of each width where the layout changes, and
// between.
test "every window from 568x320 to 960x500 is laid out for a phone held sideways" {
  set_time_limit(120s)
  scene = each(Scene.all)
  tab = open_scene(scene, each(true, false))
  for width in [568, 640, 641, 720, 800, 801, 900, 901, 960] {
    for height in [320, 380, 500] {
      tab.resize(width, height)
      scroll_page(tab, -5000.0)
      is_crowded = width <= 800 and tab.count(css(".forget, .cancel-marked")) > 0
      expect is_one_row(tab, "h1, hgroup > *, nav button")
      expect is_one_row(tab, ".desk :is(button, a)")
      expect is_one_row(tab, ".advice, .desk :is(button, a)") == not is_crowded
      match scene {
        :messages => expect_messages_in_the_clear(tab, 4, width, height)
        :won_borough => expect_controls_in_sight(tab, width, height)
        else => expect_room_to_play(tab, width, height)
      }
    }
  }
}
