// Check, as the player meets it.
import test_tabs { BrowserTab, css, open_tab, role, wait }
import ./helpers { van }
import ./plan { Van }
import ./playing {
  advice, cancel_the_s, check, is_holding, marks, open_with_silt_and_told, plan_a_win,
  ring_and_wait, send, send_first_letters_round_city, send_s_to_tilt, send_t_to_sold, send_to_gap,
  windows,
}
import ./saves { SavedTown, save_of, store_save }

with test_tabs

const grand = "This plan can still win, and as a grand loop."
const not_grand = "This plan can still win, but not as a grand loop."
const cancel_the_t = "This plan can't win. Cancel the T from TILT."
const loop_is_closed = "That loop is closed. Start another among the houses that are left."

test "SILT and TOLD can't win, and the van that was booked later is the one to cancel" {
  set_time_limit(120s)
  tab = open_tab("/?town=village-3")
  expect check(tab) == grand
  send_t_to_sold(tab)
  expect check(tab) == not_grand
  send_s_to_tilt(tab)
  expect windows(tab).has("SILT") and windows(tab).has("TOLD") and advice(tab) == loop_is_closed
  expect marks(tab) == "" and not tab.is_visible("Cancel marked")
  expect check(tab) == cancel_the_s and marks(tab) == "S"

  tab.click("Clear")
  send_s_to_tilt(tab)
  send_t_to_sold(tab)
  expect check(tab) == cancel_the_t and marks(tab) == "T"
  tab.reload()
  expect advice(tab) == loop_is_closed and marks(tab) == ""
  expect check(tab) == cancel_the_t and marks(tab) == "T"
}

test "Check saves nothing, and is no step to undo" {
  set_time_limit(120s)
  tab = open_with_silt_and_told()
  before = (tab.stored(:local, "journal"), windows(tab))
  tab.press("c")
  expect advice(tab) == cancel_the_s and (tab.stored(:local, "journal"), windows(tab)) == before
  tab.click("Undo")
  expect tab.texts(css(".van")) == ["T"] and advice(tab).ends_with("Who moves out?")
}

test "a letter in the hand hides the answer, and booking the same van again doesn't end it" {
  set_time_limit(120s)
  tab = open_with_silt_and_told()
  tab.click("S, letter 1 of SOLD")
  expect check(tab) == cancel_the_s and not is_holding(tab)
  tab.click("S, letter 1 of SOLD")
  expect advice(tab) == "Where will S live? Pick a gap in another house."
  tab.press("escape")
  expect advice(tab) == cancel_the_s
  send_s_to_tilt(tab)
  wait(1m)
  expect advice(tab) == cancel_the_s
}

test "the bell ends the answer, and Check does nothing until morning" {
  set_time_limit(120s)
  tab = open_tab("/")
  plan_a_win(tab)
  expect check(tab) == "This plan wins. Ring the bell!"
  ring_and_wait(tab)
  tab.press("c")
  expect not tab.is_visible("Check")
  tab.click("Back to morning")
  expect advice(tab) == "Every house has a new word. Ring the bell!"
}

test "leaving the town ends the answer, but another tab's work elsewhere doesn't" {
  set_time_limit(120s)
  tab = open_with_silt_and_told()
  tab.press("c")
  send(open_tab("/?town=hamlet-2"), "M, letter 1 of MIX", "RUB into RUBM")
  expect advice(tab) == cancel_the_s
  tab.click("Towns")
  tab.click(css(".places a:first-child"))
  expect advice(tab) == "Pick a letter in any house to move it out."
  tab.back()
  expect advice(tab) == loop_is_closed
}

fn save_unheard(tab: BrowserTab, vans: List<Van>) {
  store_save(tab, save_of([("hamlet-1", SavedTown { vans })]), is_heard: false)
}

test "Check judges the plan that's saved, even if this tab hasn't heard of it" {
  tab = open_tab("/")
  save_unheard(tab, [van(0, 2, 2, 0)])
  expect check(tab) == "This plan can't win. Cancel the D from LAD."
}

test "Rules explains Check, and lists its key" {
  tab = open_tab("/")
  tab.click("Rules")
  tab.click(css("summary"))
  expect tab.has_text(role(:dialog), "Check tells you whether your plan can still win,")
  expect tab.has_text(css("dialog dl"), "Check")
}

test "a mark has a sign on the map, a sign in the list of chains, and a name to be heard" {
  set_time_limit(120s)
  tab = open_with_silt_and_told()
  tab.press("c")
  expect tab.count(css(".warning-sign")) == 1 and tab.count(css(".marked .warning-sign")) == 1
  expect tab.texts(css(".convoy li")).sorted() == ["SOLD S (marked) ↺", "TILT T →"]
  expect tab.is_visible("Cancel the van from SOLD to TILT, marked")
  expect tab.is_visible("Cancel the van from TILT to SOLD")
}

test "the earliest van is marked if sparing it would cost two others" {
  set_time_limit(120s)
  tab = open_tab("/?town=village-1")
  send_to_gap(tab, "E, letter 4 of PORE", "SHED", 3)
  send(tab, "A, letter 3 of LIAR", "DAD into ADAD")
  send(tab, "A, letter 2 of DAD", "LIAR into LAIR")
  expect check(tab) == "This plan can't win. Cancel the E from PORE." and marks(tab) == "E"
  tab.click("Cancel marked")
  expect windows(tab) == ["PORE", "SPOT", "SHED", "LAIR", "ADD"] and check(tab) == not_grand
}

test "ten marked vans are canceled in one step, and one Undo brings them back unmarked" {
  set_time_limit(120s)
  tab = open_tab("/?town=city-1")
  send_first_letters_round_city(tab)
  booked = windows(tab)
  expect check(tab) == "This plan can't win. Cancel the 10 marked vans."
  expect marks(tab) == "TRRCSUCWQL" and tab.count(css(".convoy mark")) == 10
  tab.click("Cancel marked")
  expect tab.texts(css(".convoy li")) == ["PLANT P →", "CLAY"] and check(tab) == grand
  tab.click("Undo")
  expect windows(tab) == booked and marks(tab) == "" and not tab.is_visible("Cancel marked")
}

test "marks stay while a letter is in the hand, and Cancel marked puts it back" {
  set_time_limit(120s)
  tab = open_with_silt_and_told()
  tab.press("c")
  tab.click("S, letter 1 of SOLD")
  expect marks(tab) == "S"
  tab.click("Cancel marked")
  expect tab.texts(css(".van")) == ["T"] and not is_holding(tab)
}

test "another tab doesn't see the marks, and its change to the plan takes them away" {
  set_time_limit(120s)
  tab = open_with_silt_and_told()
  tab.press("c")
  other = open_tab("/?town=village-3")
  expect other.texts(css(".van")) == ["T", "S"] and marks(other) == "" and marks(tab) == "S"
  other.click("Cancel the van from TILT to SOLD")
  expect advice(tab) == "TSILT has one letter too many. Who moves out?"
  expect marks(tab) == "" and not tab.is_visible("Cancel marked")
  expect tab.texts(css(".van")) == ["S"]
}

test "Cancel marked cancels nothing if another tab has changed the plan unheard" {
  tab = open_tab("/")
  send(tab, "D, letter 3 of LAD", "SIN into DSIN")
  tab.press("c")
  save_unheard(tab, [van(0, 2, 2, 0), van(1, 0, 0, 0)])
  tab.click("Cancel marked")
  expect tab.texts(css(".van")) == ["D", "P"] and marks(tab) == "" and tab.is_disabled("Undo")
}
