import test_tabs { BrowserTab, css, open_tab, wait }
import ./places { Scale }
import ./playing { advice, is_holding, send, windows }

with test_tabs

test "the advice and the ledger follow a chain until it closes" {
  tab = open_tab("/")
  expect advice(tab) == "Pick a letter in any house to move it out."
  tab.click("P, letter 1 of PAL")
  expect advice(tab) == "Where will P live? Pick a gap in another house."
  tab.click("Turn SIN into SPIN")
  expect advice(tab) == "SPIN has one letter too many. Who moves out?"

  send(tab, "S, letter 1 of SIN", "LAD into SLAD")
  expect tab.is_visible("2 of 3 vans booked") and tab.is_visible("Chain of 2 vans")
  expect tab.texts(css(".convoy li")) == ["PAL P →", "SIN S →", "LAD"]

  send(tab, "L, letter 1 of LAD", "PAL into LAL")
  expect tab.is_visible("Grand loop of 3 vans")
  expect tab.texts(css(".convoy li")) == ["LAD L →", "PAL P →", "SIN S ↺"]

  send(tab, "N, letter 3 of SIN", "PAL into NAL")
  expect tab.texts(css(".convoy h4")) == ["Loop of 2 vans"]
}

test "undo brings back a cleared plan, and then a van that was replaced" {
  tab = open_tab("/")
  expect tab.is_disabled("Undo") and tab.is_disabled("Clear")
  send(tab, "P, letter 1 of PAL", "SIN into SPIN")
  send(tab, "D, letter 3 of LAD", "SIN into DSIN")
  tab.click("Clear")
  expect windows(tab) == ["LAD", "PAL", "SIN"]
  tab.click("Undo")
  expect windows(tab) == ["LA", "PAL", "DSIN"]
  tab.click("A, letter 2 of LAD")
  tab.click("Undo")
  expect windows(tab) == ["LAD", "AL", "SPIN"] and not is_holding(tab)
}

const houses_and_dreams = ".roof, .chimney, .wall, .dream"

fn covers(tab: BrowserTab, selector: Str) -> Bool {
  parts = tab.bounding_boxes(css(selector))
  tab.bounding_boxes(css(".toast")).any(toast => parts.any(part => part.overlaps(toast)))
}

test "in any size of town, no pile of messages covers a house, a dream or a button" {
  set_time_limit(120s)
  tab = open_tab("/?town={each(Scale.all).name}-1")

  for _ in 0..3 { tab.click("Hint") }

  // Each van but the first displaces the one before, which has a message.
  for turn, (house, letter) in [(0, 1), (1, 1), (0, 2), (1, 2)] {
    tab.click(css(".house.tint-{house} .room:nth-child({letter} of .room)"))
    tab.click(css(".house.tint-2 .gap:nth-child(1 of .gap)"))
    tab.click("Check")
    wait(500ms)
    if turn > 0 { expect not covers(tab, "{houses_and_dreams}, nav, .desk") }
  }

  expect tab.count(css(".toast")) == 3
}
