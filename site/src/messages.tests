// What messages keep clear of, in each layout. screen.tests also tries them in every sideways
// window.
import test_tabs { css, open_tab, wait }
import ./places { Scale }
import ./playing { send }
import ./scenes { bring_about, open_before }
import ./sight { expect_messages_in_sight, overlaps, scroll_page }

with test_tabs

test "in any size of town, no pile of messages covers a house, a dream or a button" {
  set_time_limit(120s)
  tab = open_tab("/?town={each(Scale.all).name}-1")

  for _ in 0..3 { tab.click("Hint") }

  // Each van but the first displaces the one before, which has a message.
  for turn, (house, letter) in [(0, 1), (1, 1), (0, 2), (1, 2)] {
    tab.click(css(".house.tint-{house} .room:nth-child({letter} of .room)"))
    tab.click(css(".house.tint-2 .gap:nth-child(1 of .gap)"))
    tab.click("Check")
    wait(500ms)
    if turn > 0 {
      expect not overlaps(tab, ".toast", ".roof, .chimney, .wall, .dream, nav, .desk")
    }
  }

  expect tab.count(css(".toast")) == 3
}

test "upright or sideways, a displaced van's message covers neither the menu nor the controls" {
  set_time_limit(120s)
  (width, height) = each((320, 568), (390, 800), (568, 320), (640, 360), (932, 430))
  tab = open_tab("/?town=hamlet-1")
  tab.resize(width, height)
  send(tab, "L, letter 1 of LAD", "SIN into LSIN")
  send(tab, "P, letter 1 of PAL", "SIN into PSIN")
  scroll_page(tab, -5000.0)
  expect tab.is_visible("A house takes in only one letter, so L stays in LAD.")
  wait(500ms)
  expect_messages_in_sight(tab, 1, width, height)
}

test "upright, an unreadable save's message and three more clear the tallest desk, wherever the page is" {
  set_time_limit(120s)
  (width, height) = each((320, 568), (390, 800), (768, 1024))
  tab = open_before(:messages, width, height, has_touch_screen: false)
  wait(500ms)
  expect_messages_in_sight(tab, 1, width, height)
  bring_about(tab, :messages)
  for distance in [-5000.0, 300.0, 5000.0] {
    scroll_page(tab, distance)
    expect_messages_in_sight(tab, 4, width, height)
  }
}
