// What's in sight in each shape of window.
import test_tabs { BrowserTab, css, open_blank_tab, open_tab, wait }
import ./playing { advice, ring, send_to_gap, windows }
import ./scenes { Scene, open_before, open_scene }
import ./sight { expect_messages_in_sight, is_in_sight, is_in_window, scroll_page }

with test_tabs

test "on a phone, a letter moves by two taps, and the map follows a turn of the screen" {
  tab = open_blank_tab()
  tab.add_touch_screen()
  tab.resize(360, 640)
  tab.visit("/")
  tab.tap("P, letter 1 of PAL")
  tab.tap("Turn SIN into SPIN")
  expect windows(tab) == ["LAD", "AL", "SPIN"]
  expect tab.attribute(css(".van"), "transform") == "translate(166.0 376.0)"
  tab.resize(800, 360)
  expect tab.attribute(css(".van"), "transform") == "translate(742.0 156.0)"
}

const layouts_sheet: Str = embed "../layouts.css"

test "the streets are narrow in the same windows as the style sheet is" {
  expect layouts_sheet.contains("@media {narrow_screen} \{")
}

fn top_row(tab: BrowserTab) -> List<Text> {
  roofs = tab.bounding_boxes(css(".morning-word"))
  tab.texts(css(".morning-word"))[..roofs.count(roof => roof.y < roofs[0].y + roofs[0].height)]
    .list()
}

test "a city has two columns up to 640 pixels wide, unless the phone is held sideways" {
  set_time_limit(120s)
  tab = open_tab("/?town=city-1")
  for (width, height) in [(567, 320), (640, 501)] {
    tab.resize(width, height)
    expect top_row(tab) == ["TRUST"]
    tab.resize(width + 1, height)
    expect top_row(tab) == ["TRUST", "ROGUE", "RISE", "PLANT"]
  }
}

test "the list of chains is below the map, until the window is wide enough to have it beside" {
  set_time_limit(120s)
  tab = open_tab("/?town=city-1")
  for (width, height) in [(900, 501), (960, 500)] {
    tab.resize(width, height)
    (map, ledger) = (tab.bounding_box(css(".map")), tab.bounding_box(css(".ledger")))
    expect ledger.y >= map.y + map.height
    tab.resize(width + 1, height)
    (wide_map, side_ledger) = (tab.bounding_box(css(".map")), tab.bounding_box(css(".ledger")))
    expect side_ledger.x + side_ledger.width <= wide_map.x
    expect side_ledger.y < wide_map.y + wide_map.height
  }
}

test "Rules lists the keys only in a window over 768 pixels wide" {
  tab = open_tab("/")
  tab.click("Rules")
  tab.resize(769, 800)
  expect tab.is_visible("Playing by keyboard")
  tab.resize(768, 800)
  expect not tab.is_visible("Playing by keyboard")
}

test "a city fits the window's width, and the bell stays in sight" {
  tab = open_tab("/?town=city-1")
  for (width, height) in [(320, 568), (768, 1024), (1366, 650)] {
    tab.resize(width, height)
    bell = tab.bounding_box("Ring the bell")
    expect not tab.overflows_horizontally(css("html")) and bell.y + bell.height <= F64(height)
  }
}

test "on a phone held sideways, the letters of TRUST and of CLAY both show" {
  tab = open_scene(:morning, 844, 390, has_touch_screen: true)
  expect is_in_sight(tab, ".house:is(.tint-0, .tint-4) .room", ".masthead, .desk", 844, 390)
  expect tab.bounding_box("T, letter 1 of TRUST").height > 32.0
}

fn expect_room_to_play(tab: BrowserTab, width: Int, height: Int) {
  two_rows = ".house:is(.tint-0, .tint-1, .tint-2, .tint-3, .tint-4, .tint-5, .tint-6) .room"
  expect is_in_sight(tab, two_rows, ".masthead, .desk, .toast", width, height)
  expect tab.bounding_box("R, letter 2 of TRUST").height >= 20.0
  expect_controls_in_sight(tab, width, height)
}

fn expect_controls_in_sight(tab: BrowserTab, width: Int, height: Int) {
  expect is_in_sight(tab, ".advice, .desk :is(button, a)", ".masthead, .toast", width, height)
  expect is_in_sight(tab, "nav button", ".desk, .toast", width, height)
  expect not tab.overflows_horizontally(css("html, .advice, .desk :is(button, a)"))
}

test "small and large phones held sideways show two rows of a city, and every button" {
  set_time_limit(120s)
  (width, height) =
    each((568, 320), (640, 360), (667, 375), (844, 390), (915, 412), (932, 430), (956, 440))
  tab = open_scene(:morning, width, height, has_touch_screen: true)
  expect_room_to_play(tab, width, height)
}

test "held sideways, two rows of a city, the advice and every button stay in sight all day" {
  set_time_limit(120s)
  tab = open_before(each(Scene.won_city, Scene.half_lit_night), 844, 390, has_touch_screen: true)
  expect_room_to_play(tab, 844, 390)
  tab.click("Hint")
  wait(500ms)
  expect_room_to_play(tab, 844, 390)
  ring(tab)
  expect_room_to_play(tab, 844, 390)
  wait(5s)
  expect tab.is_visible("Back to morning")
  expect_room_to_play(tab, 844, 390)
}

const planning_buttons: List<Text> = [
  "Undo", "Clear", "Hint", "Check", "Cancel marked", "Forget hints", "Ring the bell", "Towns",
]

test "with marks and a hint, a phone shows the whole answer and has room for every button" {
  set_time_limit(120s)
  (width, height) = each((320, 568), (844, 390), (667, 375))
  tab = open_before(:marks, width, height, has_touch_screen: false)

  // Moving a letter and moving it back gives Undo something to do.
  for gap in [1, 0] { send_to_gap(tab, "L, letter 1 of LINK", "TRUST", gap) }
  scroll_page(tab, -5000.0)
  check = tab.bounding_box("Check")
  tab.press("c")
  expect advice(tab) == "This plan can't win. Cancel the 10 marked vans."
  expect tab.bounding_box("Check") == check and tab.count(css(".toast")) == 0
  expect not tab.overflows_horizontally(css("html, .advice, .desk button"))

  boxes = planning_buttons.map(name => tab.bounding_box(name)) + [tab.bounding_box(css(".advice"))]
  for box in boxes {
    expect is_in_window(box, width, height) and box.width >= 44.0
    expect boxes.count(other => other.overlaps(box)) == 1
  }

  expect planning_buttons.all(name => tab.is_enabled(name))
  if width == 844 { expect_room_to_play(tab, 844, 390) }

  // A second press on the same spot mustn't forget the hints, since Undo can't bring them back.
  pressed = tab.bounding_box("Cancel marked")
  tab.click("Cancel marked")
  expect not tab.bounding_box("Forget hints").overlaps(pressed)
}

test "held sideways, Hint's longest sentence still leaves two rows of a city in sight" {
  set_time_limit(120s)
  tab = open_scene(:longest_hint, 844, 390, has_touch_screen: true)
  expect advice(tab).ends_with("Some earlier dreams no longer fit.")
  expect_room_to_play(tab, 844, 390)
}

fn is_one_row(tab: BrowserTab, selector: Str) -> Bool {
  boxes = tab.bounding_boxes(css(selector))
  boxes.all(box => boxes.all(other => box.y < other.y + other.height))
}

// The range is tried at its ends, on both sides of each width where the layout changes, and
// between.
test "every window from 568x320 to 960x500 is laid out for a phone held sideways" {
  set_time_limit(120s)
  scene = each(Scene.all)
  tab = open_scene(scene, 1280, 800, has_touch_screen: each(true, false))
  tab.set_reduced_motion(true)
  for width in [568, 640, 641, 720, 800, 801, 900, 901, 960] {
    for height in [320, 380, 500] {
      tab.resize(width, height)
      scroll_page(tab, -5000.0)
      is_crowded = width <= 800 and tab.count(css(".forget, .cancel-marked")) > 0
      expect is_one_row(tab, "h1, hgroup > *, nav button")
      expect is_one_row(tab, ".desk :is(button, a)")
      expect is_one_row(tab, ".advice, .desk :is(button, a)") == not is_crowded
      match scene {
        :messages => expect_messages_in_sight(tab, 4, width, height)
        :won_borough => expect_controls_in_sight(tab, width, height)
        else => expect_room_to_play(tab, width, height)
      }
    }
  }
}
