// Going from town to town in one tab. For more of saving, see two_tabs.tests, full_storage.tests
// and damaged_saves.tests.
import test_tabs { css, open_tab, wait }
import ./playing { plan_a_win, ring, ring_and_wait, send, windows }
import ./saves { awards, open_with_save, two_winning_plans }

with test_tabs

test "a link opens its town, and a bad link opens the town that was visited last" {
  tab = open_tab("/?town=village-1")
  expect tab.texts(css("hgroup")) == ["Riddlewick Village no. 1"]
  tab.visit(each("/", "/?town=village-61"))
  expect tab.address() == "/?town=village-1"
  expect windows(tab) == ["PORE", "SPOT", "SHED", "LIAR", "DAD"]
}

test "each town keeps its own plan, without what was undone" {
  tab = open_tab("/")
  send(tab, "P, letter 1 of PAL", "SIN into SPIN")
  send(tab, "S, letter 1 of SIN", "LAD into SLAD")
  tab.click("Undo")
  tab.visit("/?town=hamlet-2")
  expect windows(tab) == ["MIX", "RUB", "FAT"]
  tab.visit("/?town=hamlet-1")
  expect windows(tab) == ["LAD", "AL", "SPIN"]
}

test "Back returns to a town's plan, and Undo goes no further than that return" {
  set_time_limit(120s)
  tab = open_tab("/?town=hamlet-1")
  plan_a_win(tab)
  tab.click("Towns")
  tab.click("2, Serif Green, not begun")
  tab.back()
  expect windows(tab) == ["SAD", "ALL", "PIN"] and tab.is_disabled("Undo")
  tab.click("Clear")
  expect windows(tab) == ["LAD", "PAL", "SIN"]
  tab.click("Undo")
  expect windows(tab) == ["SAD", "ALL", "PIN"] and tab.is_disabled("Undo")
}

test "leaving while the vans drive earns nothing, even if the next town's plan would win too" {
  tab = open_with_save(two_winning_plans())
  ring(tab)
  tab.click("Towns")
  tab.click("Village")
  tab.click("1, Riddlewick, begun")
  wait(5s)
  expect awards(tab).is_empty() and tab.count(css(".lit")) == 0
  ring_and_wait(tab)
  expect awards(tab) == ["village-1 lights_on"]
}
