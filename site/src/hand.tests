import test_tabs { css, open_tab }
import ./playing { is_holding, send, signs, windows }

with test_tabs

test "a letter moves to the gap that's chosen, and both houses say what they still need" {
  tab = open_tab("/")
  send(tab, "P, letter 1 of PAL", "SIN into SPIN")
  expect windows(tab) == ["LAD", "AL", "SPIN"]
  expect signs(tab) == ["", "room to let", "one must go"]
  expect not is_holding(tab)
}

test "a letter is offered each gap of the other houses, and none of its own" {
  tab = open_tab("/")
  tab.click("D, letter 3 of LAD")
  expect [0, 1, 2].map(house => tab.count(css(".house.tint-{house} .gap"))) == [0, 4, 4]
}

test "pointing at a gap shows the move without making it" {
  tab = open_tab("/")
  tab.click("D, letter 3 of LAD")
  tab.hover("Turn PAL into PADL")
  expect windows(tab) == ["LA", "PADL", "SIN"]
  tab.hover(css("h1"))
  expect windows(tab) == ["LAD", "PAL", "SIN"] and is_holding(tab)
}

test "a letter is put back by a second click, or by a click on the scenery" {
  tab = open_tab("/")
  tab.click("D, letter 3 of LAD")
  tab.click(each("D, letter 3 of LAD", css(".spire")))
  expect windows(tab) == ["LAD", "PAL", "SIN"] and not is_holding(tab)
}

test "a newcomer can be picked up again, and sent somewhere else" {
  tab = open_tab("/")
  send(tab, "P, letter 1 of PAL", "SIN into SPIN")
  send(tab, "P, letter 1 of PAL", "LAD into LAPD")
  expect windows(tab) == ["LAPD", "AL", "SIN"]
}

test "a second leaver or a second newcomer sends the first one home" {
  tab = open_tab("/")
  send(tab, "P, letter 1 of PAL", "SIN into SPIN")
  send(tab, "A, letter 2 of PAL", "LAD into LADA")
  expect windows(tab) == ["LADA", "PL", "SIN"]
  send(tab, "S, letter 1 of SIN", "LAD into SLAD")
  expect windows(tab) == ["SLAD", "PAL", "IN"]
  expect tab.count(css(".toast")) == 1 and tab.has_text(css(".toast"), "so A stays in PAL.")
}

test "the signs tell a new word from the same one and from an unknown one" {
  tab = open_tab("/")
  send(tab, "L, letter 1 of LAD", "PAL into LPAL")
  send(tab, "L, letter 3 of PAL", "LAD into LAD")
  expect signs(tab) == ["same old word", "unknown word", ""]
  send(tab, "P, letter 1 of PAL", "LAD into PAD")
  expect windows(tab) == ["PAD", "LAL", "SIN"]
  expect signs(tab) == ["✓ new word", "unknown word", ""]
}
