import test_tabs { BrowserTab, css, open_tab, wait }
import ./playing {
  advice, controls, is_holding, plan_a_win, ring, ring_and_wait, send, send_to_gap, signs, windows,
}

with test_tabs

fn van_places(tab: BrowserTab) -> List<Text> {
  [0, 1, 2].filter_map(house => tab.attribute(css(".van.tint-{house}"), "transform"))
}

test "the bell can't ring until every house has both its vans" {
  tab = open_tab("/")
  send(tab, "P, letter 1 of PAL", "SIN into SPIN")
  send(tab, "S, letter 1 of SIN", "LAD into SLAD")
  expect tab.is_disabled("Ring the bell")
  send(tab, "D, letter 3 of LAD", "PAL into ALD")
  expect tab.is_enabled("Ring the bell")
}

test "the vans all drive at once, and the lights come on when they've arrived" {
  tab = open_tab("/")
  plan_a_win(tab)
  parked = van_places(tab)
  ring(tab)
  wait(2s)
  expect van_places(tab).count(place => not parked.has(place)) == 3
  expect tab.count(css(".lit")) == 0

  wait(3s)
  expect van_places(tab)
    == ["translate(650.0 156.0)", "translate(362.0 376.0)", "translate(74.0 156.0)"]
  expect windows(tab) == ["SAD", "ALL", "PIN"]
  expect tab.count(css(".lit")) == 3 and tab.count(css(".fireworks")) == 1
  expect advice(tab) == "Every light is on, and the vans drove one grand loop!"
}

test "a house with no word stays dark, and the plan can be mended in the morning" {
  tab = open_tab("/")
  plan_a_win(tab)
  send(tab, "P, letter 1 of PAL", "SIN into INP")
  ring_and_wait(tab)
  expect tab.texts(css(".lit .room")).join("") == "SADALL" and tab.count(css(".lamplight")) == 2
  expect signs(tab) == ["", "", "unknown word"] and tab.count(css(".fireworks")) == 0
  expect advice(tab) == "Lights are on in 2 of 3 houses. Still dark: INP."

  tab.click("Back to morning")
  expect tab.count(css(".lit")) == 0 and van_places(tab)[0] == "translate(166.0 156.0)"
  send(tab, "P, letter 1 of PAL", "SIN into PIN")
  ring_and_wait(tab)
  expect tab.count(css(".lit")) == 3
}

test "a plan that makes no word at all can be rung, and then only leads back to morning" {
  set_time_limit(120s)
  tab = open_tab("/?town=hamlet-1")
  send_to_gap(tab, "D, letter 3 of LAD", "PAL", 0)
  send_to_gap(tab, "L, letter 3 of PAL", "SIN", 0)
  send_to_gap(tab, "N, letter 3 of SIN", "LAD", 0)
  expect advice(tab) == "NLA isn’t in the town’s dictionary. Try another letter, or another gap."
  ring_and_wait(tab)
  expect advice(tab) == "Lights are on in 0 of 3 houses. Still dark: NLA, DPA, LSI."
  expect controls(tab) == ["Back to morning"]
}

test "once the bell has rung, the hand is empty and the plan can't change" {
  tab = open_tab("/")
  plan_a_win(tab)
  tab.click("A, letter 2 of LAD")
  ring(tab)
  expect tab.is_disabled("Undo") and tab.is_disabled("Clear") and tab.is_disabled("Ring the bell")
  tab.press_in("D, letter 3 of LAD", "enter")
  tab.press_in("Cancel the van from PAL to SIN", "enter")
  expect not is_holding(tab)
  wait(5s)
  expect windows(tab) == ["SAD", "ALL", "PIN"]
}

test "with reduced motion, night falls at once" {
  tab = open_tab("/")
  tab.set_reduced_motion(true)
  plan_a_win(tab)
  ring(tab)
  expect tab.count(css(".lit")) == 3
}
