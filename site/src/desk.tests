import test_tabs { css, open_tab }
import ./playing { advice, is_holding, send, windows }

with test_tabs

test "the advice and the ledger follow a chain until it closes" {
  tab = open_tab("/")
  expect advice(tab) == "Pick a letter in any house to move it out."
  tab.click("P, letter 1 of PAL")
  expect advice(tab) == "Where will P live? Pick a gap in another house."
  tab.click("Turn SIN into SPIN")
  expect advice(tab) == "SPIN has one letter too many. Who moves out?"

  send(tab, "S, letter 1 of SIN", "LAD into SLAD")
  expect tab.is_visible("2 of 3 vans booked") and tab.is_visible("Chain of 2 vans")
  expect tab.texts(css(".convoy li")) == ["PAL P →", "SIN S →", "LAD"]

  send(tab, "L, letter 1 of LAD", "PAL into LAL")
  expect tab.is_visible("Grand loop of 3 vans")
  expect tab.texts(css(".convoy li")) == ["LAD L →", "PAL P →", "SIN S ↺"]

  send(tab, "N, letter 3 of SIN", "PAL into NAL")
  expect tab.texts(css(".convoy h4")) == ["Loop of 2 vans"]
}

test "undo brings back a cleared plan, and then a van that was replaced" {
  tab = open_tab("/")
  expect tab.is_disabled("Undo") and tab.is_disabled("Clear")
  send(tab, "P, letter 1 of PAL", "SIN into SPIN")
  send(tab, "D, letter 3 of LAD", "SIN into DSIN")
  tab.click("Clear")
  expect windows(tab) == ["LAD", "PAL", "SIN"]
  tab.click("Undo")
  expect windows(tab) == ["LA", "PAL", "DSIN"]
  tab.click("A, letter 2 of LAD")
  tab.click("Undo")
  expect windows(tab) == ["LAD", "AL", "SPIN"] and not is_holding(tab)
}
