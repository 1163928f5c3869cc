// Check, as the player meets it.
import json
import test_tabs { BrowserTab, css, open_tab, role, wait }
import ./helpers { van }
import ./playing {
  advice, check, is_holding, plan_a_win, ring_and_wait, send, send_s_to_tilt, send_t_to_sold,
  windows,
}

with test_tabs

const grand = "This plan can still win, and as a grand loop."
const not_grand = "This plan can still win, but not as a grand loop."
const cancel_the_s = "This plan can't win. Cancel the S from SOLD."
const cancel_the_t = "This plan can't win. Cancel the T from TILT."
const loop_is_closed = "That loop is closed. Start another among the houses that are left."

fn open_with_silt_and_told() -> BrowserTab {
  tab = open_tab("/?town=village-3")
  send_t_to_sold(tab)
  send_s_to_tilt(tab)
  tab
}

test "SILT and TOLD can't win, and the van that was booked later is the one to cancel" {
  set_time_limit(120s)
  tab = open_tab("/?town=village-3")
  expect check(tab) == grand
  send_t_to_sold(tab)
  expect check(tab) == not_grand
  send_s_to_tilt(tab)
  expect windows(tab).has("SILT") and windows(tab).has("TOLD") and advice(tab) == loop_is_closed
  expect check(tab) == cancel_the_s

  tab.click("Clear")
  send_s_to_tilt(tab)
  send_t_to_sold(tab)
  expect check(tab) == cancel_the_t
  tab.reload()
  expect advice(tab) == loop_is_closed
  expect check(tab) == cancel_the_t
}

test "Check saves nothing, and is no step to undo" {
  tab = open_with_silt_and_told()
  before = (tab.stored(:local, "journal"), windows(tab))
  tab.press("c")
  expect advice(tab) == cancel_the_s and (tab.stored(:local, "journal"), windows(tab)) == before
  tab.click("Undo")
  expect tab.texts(css(".van")) == ["T"] and advice(tab).ends_with("Who moves out?")
}

test "a letter in the hand hides the answer, and booking the same van again doesn't end it" {
  tab = open_with_silt_and_told()
  tab.click("S, letter 1 of SOLD")
  expect check(tab) == cancel_the_s and not is_holding(tab)
  tab.click("S, letter 1 of SOLD")
  expect advice(tab) == "Where will S live? Pick a gap in another house."
  tab.press("escape")
  expect advice(tab) == cancel_the_s
  send_s_to_tilt(tab)
  wait(1m)
  expect advice(tab) == cancel_the_s
}

test "the bell ends the answer, and Check does nothing until morning" {
  set_time_limit(120s)
  tab = open_tab("/")
  plan_a_win(tab)
  expect check(tab) == "This plan wins. Ring the bell!"
  ring_and_wait(tab)
  tab.press("c")
  expect not tab.is_visible("Check")
  tab.click("Back to morning")
  expect advice(tab) == "Every house has a new word. Ring the bell!"
}

test "leaving the town ends the answer, but another tab's work elsewhere doesn't" {
  set_time_limit(120s)
  tab = open_with_silt_and_told()
  tab.press("c")
  send(open_tab("/?town=hamlet-2"), "M, letter 1 of MIX", "RUB into RUBM")
  expect advice(tab) == cancel_the_s
  tab.click("Towns")
  tab.click(css(".places a:first-child"))
  expect advice(tab) == "Pick a letter in any house to move it out."
  tab.back()
  expect advice(tab) == loop_is_closed
}

fn save_unheard(tab: BrowserTab, code: Str, vans: Str) {
  journal = `{"entries":{"` + code + `":{"vans":` + vans + `}}}`
  tab.store(:local, "journal", journal, is_heard: false)
}

test "Check judges the plan that's saved, even if this tab hasn't heard of it" {
  tab = open_tab("/")
  save_unheard(tab, "hamlet-1", json.encode([van(0, 2, 2, 0)]))
  expect check(tab) == "This plan can't win. Cancel the D from LAD."
}

test "Rules explains Check, and lists its key" {
  tab = open_tab("/")
  tab.click("Rules")
  tab.click(css("summary"))
  expect tab.has_text(role(:dialog), "Check tells you whether your plan can still win.")
  expect tab.has_text(css("dialog dl"), "Check")
}
