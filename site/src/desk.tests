import test_tabs { BrowserTab, css, open_tab, wait }
import ./places { Scale }
import ./playing { advice, is_holding, plan_a_win, ring, ring_and_wait, send, windows }

with test_tabs

test "the advice and the ledger follow a chain until it closes" {
  tab = open_tab("/")
  expect advice(tab) == "Pick a letter in any house to move it out."
  tab.click("P, letter 1 of PAL")
  expect advice(tab) == "Where will P live? Pick a gap in another house."
  tab.click("Turn SIN into SPIN")
  expect advice(tab) == "SPIN has one letter too many. Who moves out?"

  send(tab, "S, letter 1 of SIN", "LAD into SLAD")
  expect tab.is_visible("2 of 3 vans booked") and tab.is_visible("Chain of 2 vans")
  expect tab.texts(css(".convoy li")) == ["PAL P →", "SIN S →", "LAD"]

  send(tab, "L, letter 1 of LAD", "PAL into LAL")
  expect tab.is_visible("Grand loop of 3 vans")
  expect tab.texts(css(".convoy li")) == ["LAD L →", "PAL P →", "SIN S ↺"]

  send(tab, "N, letter 3 of SIN", "PAL into NAL")
  expect tab.texts(css(".convoy h4")) == ["Loop of 2 vans"]
}

test "undo brings back a cleared plan, and then a van that was replaced" {
  tab = open_tab("/")
  expect tab.is_disabled("Undo") and tab.is_disabled("Clear")
  send(tab, "P, letter 1 of PAL", "SIN into SPIN")
  send(tab, "D, letter 3 of LAD", "SIN into DSIN")
  tab.click("Clear")
  expect windows(tab) == ["LAD", "PAL", "SIN"]
  tab.click("Undo")
  expect windows(tab) == ["LA", "PAL", "DSIN"]
  tab.click("A, letter 2 of LAD")
  tab.click("Undo")
  expect windows(tab) == ["LAD", "AL", "SPIN"] and not is_holding(tab)
}

test "putting a newcomer back where it was isn't a step to undo" {
  tab = open_tab("/")
  send(tab, "P, letter 1 of PAL", "SIN into SPIN")
  send(tab, "P, letter 1 of PAL", "SIN into SPIN")
  tab.click("Undo")
  expect windows(tab) == ["LAD", "PAL", "SIN"] and tab.is_disabled("Undo")
}

test "hints begin where the player is stuck, and end with the whole move" {
  tab = open_tab("/")
  send(tab, "P, letter 1 of PAL", "SIN into SPIN")
  tab.click("Hint")
  expect advice(tab) == "In one plan that works, SIN becomes PIN."
  tab.reload()
  expect tab.texts(css(".dream")) == ["PIN"] and tab.texts(css(".tint-2 .dream")) == ["PIN"]

  tab.click("Hint")
  tab.click("Hint")
  expect tab.texts(css(".dream")) == ["SAD", "ALL", "PIN"] and tab.is_enabled("Hint")
  expect windows(tab) == ["LAD", "AL", "SPIN"]
}

test "of three hints, only the last one's sentence shows, and in no box of its own" {
  tab = open_tab("/?town=city-2")
  for _ in 0..3 { tab.click("Hint") }
  wait(1s)
  expect tab.texts(css(".dream")) == ["HEART", "SCONE", "TAUNT"]
  expect advice(tab) == "In one plan that works, STUNT becomes TAUNT."
  expect tab.count(css(".toast")) == 0
}

const houses_and_dreams = ".roof, .chimney, .wall, .dream"

fn covers(tab: BrowserTab, selector: Str) -> Bool {
  parts = tab.bounding_boxes(css(selector))
  tab.bounding_boxes(css(".toast")).any(toast => parts.any(part => part.overlaps(toast)))
}

test "in any size of town, no pile of messages covers a house, a dream or a button" {
  set_time_limit(120s)
  tab = open_tab("/?town={each(Scale.all).name}-1")

  for _ in 0..3 { tab.click("Hint") }

  // Each van but the first displaces the one before, which has a message.
  for turn, (house, letter) in [(0, 1), (1, 1), (0, 2), (1, 2)] {
    tab.click(css(".house.tint-{house} .room:nth-child({letter} of .room)"))
    tab.click(css(".house.tint-2 .gap:nth-child(1 of .gap)"))
    tab.click("Check")
    wait(500ms)
    if turn > 0 { expect not covers(tab, "{houses_and_dreams}, nav, .desk") }
  }

  expect tab.count(css(".toast")) == 3
}

test "forgetting a town's hints leaves its plan, its award and other towns' hints" {
  set_time_limit(120s)
  tab = open_tab("/?town=hamlet-2")
  tab.click("Hint")
  tab.visit("/?town=hamlet-1")
  plan_a_win(tab)
  ring_and_wait(tab)
  tab.click("Back to morning")
  for _ in 0..2 { tab.click("Hint") }
  tab.click("Forget hints")
  tab.reload()
  expect tab.count(css(".dream")) == 0 and not tab.is_visible("Forget hints")
  expect windows(tab) == ["SAD", "ALL", "PIN"]
  tab.click("Towns")
  expect tab.is_visible("1, Vowel End, grand loop")

  tab.visit("/?town=hamlet-2")
  expect tab.texts(css(".dream")) == ["FIX"]
  tab.visit("/?town=hamlet-1")
  for _ in 0..3 { tab.click("Hint") }
  expect tab.texts(css(".dream")) == ["SAD", "ALL", "PIN"] and tab.is_enabled("Hint")
}

test "forgotten hints go from every tab with their message, and Undo doesn't bring them back" {
  (tab, other) = (open_tab("/"), open_tab("/"))
  send(tab, "P, letter 1 of PAL", "SIN into SPIN")
  tab.click("Hint")
  expect advice(tab).ends_with("SIN becomes PIN.") and other.texts(css(".dream")) == ["PIN"]
  each(tab, other).click("Forget hints")
  expect tab.count(css(".dream")) == 0 and other.count(css(".dream")) == 0
  expect advice(tab) == "SPIN has one letter too many. Who moves out?"
  tab.click("Undo")
  expect windows(tab) == ["LAD", "PAL", "SIN"] and tab.count(css(".dream")) == 0
  tab.click("Hint")
  expect tab.texts(css(".dream")) == ["SAD"] and advice(tab).ends_with("LAD becomes SAD.")
}

test "Forget hints is offered only in the morning, and doesn't move Hint as it appears" {
  set_time_limit(120s)
  tab = open_tab("/")
  plan_a_win(tab)
  (width, height) = each((1280, 800), (390, 700), (844, 390))
  tab.resize(width, height)
  hint = tab.bounding_box("Hint")
  expect not tab.is_visible("Forget hints")
  tab.click("Hint")
  expect tab.is_visible("Forget hints") and tab.bounding_box("Hint") == hint
  ring(tab)
  expect not tab.is_visible("Forget hints")
  wait(5s)
  expect not tab.is_visible("Forget hints")
  tab.click("Back to morning")
  expect tab.is_visible("Forget hints")
}
