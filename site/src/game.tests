import test_tabs { css, open_blank_tab, open_tab, wait }
import ./playing { is_holding, plan_a_win, ring, send, windows }

with test_tabs

test "a link opens its town, and a bad link opens the town that was visited last" {
  tab = open_tab("/?town=village-1")
  expect tab.texts(css("hgroup")) == ["Riddlewick Village no. 1"]
  tab.visit(each("/", "/?town=village-61"))
  expect tab.address() == "/?town=village-1"
  expect windows(tab) == ["PORE", "SPOT", "SHED", "LIAR", "DAD"]
}

test "each town keeps its own plan, without what was undone" {
  tab = open_tab("/")
  send(tab, "P, letter 1 of PAL", "SIN into SPIN")
  send(tab, "S, letter 1 of SIN", "LAD into SLAD")
  tab.click("Undo")
  tab.visit("/?town=hamlet-2")
  expect windows(tab) == ["MIX", "RUB", "FAT"]
  tab.visit("/?town=hamlet-1")
  expect windows(tab) == ["LAD", "AL", "SPIN"]
}

test "saved vans that break the rules are left out" {
  damaged = [
    `{"from":0,"leaver":0,"to":2,"gap":0}`,
    `{"from":1,"leaver":0,"to":2,"gap":1}`,
    `{"from":2,"leaver":7,"to":9,"gap":0}`,
  ]
  tab = open_blank_tab()
  tab.store(:local, "journal", `{"entries":{"hamlet-1":{"vans":[` + damaged.join(",") + `]}}}`)
  tab.visit("/")
  expect windows(tab) == ["LAD", "AL", "SPIN"]
}

test "a change in another tab calls off the move, and can't be undone from here" {
  tab = open_tab("/")
  plan_a_win(tab)
  other = open_tab("/")
  ring(tab)
  other.click("Cancel the van from LAD to PAL")
  wait(5s)
  expect windows(tab) == ["SLAD", "AL", "PIN"]
  expect tab.count(css("main.morning")) == 1 and tab.is_disabled("Undo")
}

test "another tab's work on a different town disturbs nothing" {
  tab = open_tab("/")
  send(tab, "P, letter 1 of PAL", "SIN into SPIN")
  tab.click("S, letter 1 of SIN")
  send(open_tab("/?town=hamlet-2"), "M, letter 1 of MIX", "RUB into RUBM")
  expect windows(tab) == ["LAD", "AL", "SPIN"] and is_holding(tab) and tab.is_enabled("Undo")
}
