import test_tabs { BrowserTab, css, open_blank_tab, open_tab }
import ./playing { windows }

with test_tabs

test "on a phone, a letter moves by two taps, and the map follows a turn of the screen" {
  tab = open_blank_tab()
  tab.add_touch_screen()
  tab.resize(360, 640)
  tab.visit("/")
  tab.tap("P, letter 1 of PAL")
  tab.tap("Turn SIN into SPIN")
  expect windows(tab) == ["LAD", "AL", "SPIN"]
  expect tab.attribute(css(".van"), "transform") == "translate(166.0 376.0)"
  tab.resize(800, 360)
  expect tab.attribute(css(".van"), "transform") == "translate(742.0 156.0)"
}

test "a city fits the window's width, and the bell stays in sight" {
  tab = open_tab("/?town=city-1")
  for (width, height) in [(320, 568), (768, 1024), (1366, 650)] {
    tab.resize(width, height)
    bell = tab.bounding_box("Ring the bell")
    expect not tab.overflows_horizontally(css("html")) and bell.y + bell.height <= F64(height)
  }
}

fn open_sideways(code: Str) -> BrowserTab {
  tab = open_blank_tab()
  tab.add_touch_screen()
  tab.resize(844, 390)
  tab.visit("/?town={code}")
  tab
}

// Whether every match is inside that window, and clear of everything that matches `covers`.
fn is_in_sight(tab: BrowserTab, selector: Str, covers: Str) -> Bool {
  in_front = tab.bounding_boxes(css(covers))
  tab.bounding_boxes(css(selector)).all(box => {
    is_inside =
      box.x >= 0.0 and box.x + box.width <= 844.0 and box.y >= 0.0 and box.y + box.height <= 390.0
    is_inside and not in_front.any(cover => cover.overlaps(box))
  })
}

test "on a phone held sideways, the letters of TRUST and of CLAY both show" {
  tab = open_sideways("city-1")
  expect is_in_sight(tab, ".house:is(.tint-0, .tint-4) .room", ".masthead, .desk")
  expect tab.bounding_box("T, letter 1 of TRUST").height > 32.0
}
