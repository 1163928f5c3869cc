// Hint and Forget hints, as the player meets them. Crude words are in crude_words.tests.
import test_tabs { css, open_tab, wait }
import ./playing {
  advice, cancel_the_s, check, dreams, dreams_by_house, hint, marks, plan_a_win, ring,
  ring_and_return_to_morning, send, send_s_to_tilt, send_t_to_sold, turn_pal_into_all, windows,
}
import ./saves { SavedTown, open_with_save, save_of }

with test_tabs

test "hints begin where the player is stuck, and end with the whole move" {
  tab = open_tab("/")
  send(tab, "P, letter 1 of PAL", "SIN into SPIN")
  tab.click("Hint")
  expect advice(tab) == "In one plan that works, SIN becomes PIN."
  tab.reload()
  expect dreams(tab) == ["PIN"] and tab.texts(css(".tint-2 .dream")) == ["PIN"]

  tab.click("Hint")
  tab.click("Hint")
  expect dreams(tab) == ["SAD", "ALL", "PIN"] and tab.is_enabled("Hint")
  expect windows(tab) == ["LAD", "AL", "SPIN"]
}

test "of three hints, only the last one's sentence shows, and in no box of its own" {
  tab = open_tab("/?town=city-2")
  for _ in 0..3 { tab.click("Hint") }
  wait(1s)
  expect dreams(tab) == ["HEART", "SCONE", "TAUNT"]
  expect advice(tab) == "In one plan that works, STUNT becomes TAUNT."
  expect tab.count(css(".toast")) == 0
}

test "if the plan can't win, Hint does what Check does, and leaves the dreams alone" {
  set_time_limit(120s)
  (tab, hints) = (open_tab("/?town=village-3"), each(0, 2))
  for _ in 0..hints { tab.click("Hint") }
  before = dreams_by_house(tab)
  send_t_to_sold(tab)
  send_s_to_tilt(tab)
  expect hint(tab) == cancel_the_s and marks(tab) == "S"
  expect dreams_by_house(tab) == before and before.size == hints and tab.is_visible("Cancel marked")
}

test "hints go on from PEAR and ROLE, with everyday words" {
  set_time_limit(120s)
  tab = open_tab("/?town=village-2")
  send(tab, "L, letter 4 of EARL", "ROPE into ROLPE")
  send(tab, "P, letter 3 of ROPE", "EARL into PEAR")
  for _ in 0..3 { tab.click("Hint") }
  expect dreams_by_house(tab).sorted() == ["COB>COT", "PUMP>BUMP", "SWAT>SWAP"]
}

test "a van leaves the dreams alone, and the next hint takes down those that don't fit it" {
  set_time_limit(120s)
  (tab, other) = (open_tab("/"), open_tab("/"))
  for _ in 0..3 { tab.click("Hint") }
  expect hint(tab) == "Every house has its dream."
  send(tab, "N, letter 3 of SIN", "LAD into LAND")
  expect dreams_by_house(tab) == ["LAD>SAD", "PAL>ALL", "SIN>PIN"]

  expect hint(tab) == "In one plan that works, LAD becomes AND. Some earlier dreams no longer fit."
  expect dreams_by_house(tab) == ["LAD>AND", "PAL>ALL"]
    and dreams_by_house(other) == dreams_by_house(tab)
  tab.reload()
  expect dreams_by_house(tab) == ["LAD>AND", "PAL>ALL"]
    and advice(tab).starts_with("LAND has one letter")
  expect hint(tab) == "In one plan that works, SIN becomes SIP."

  turn_pal_into_all(tab)
  send(tab, "P, letter 1 of PAL", "SIN into SIP")
  expect check(tab) == "This plan wins. Ring the bell!"
  tab.click("Clear")
  expect dreams_by_house(tab) == ["LAD>AND", "PAL>ALL", "SIN>SIP"]
  expect hint(tab) == "Every house has its dream."
}

test "a save from before Check has the same dreams, and hints go on from them" {
  set_time_limit(120s)
  town = SavedTown { vans: [], dreamers: [0, 1], award: "nothing" }
  tab = open_with_save(save_of([("city-1", town)], last_visited: "city-1"))
  expect dreams_by_house(tab) == ["TRUST>RUSTY", "ROGUE>ARGUE"]
  expect check(tab) == "This plan can still win, and as a grand loop."
  expect hint(tab) == "In one plan that works, RISE becomes ROSE."
  expect dreams_by_house(tab) == ["TRUST>RUSTY", "ROGUE>ARGUE", "RISE>ROSE"]
}

type Ending = a_change | a_change_elsewhere | the_bell | leaving

test "Hint's sentence lasts until the plan changes, the bell rings or the town is left" {
  set_time_limit(120s)
  tab = open_tab("/")
  plan_a_win(tab)
  tab.click("Hint")
  tab.click("A, letter 2 of LAD")
  expect advice(tab).starts_with("Where will A live?")
  tab.press("escape")
  wait(1m)
  expect advice(tab) == "In one plan that works, LAD becomes SAD."
  match each(Ending.all) {
    :a_change => tab.click("Undo")
    :a_change_elsewhere => open_tab("/").click("Clear")
    :the_bell => ring_and_return_to_morning(tab)
    :leaving => {
      tab.click("Towns")
      tab.click("2, Serif Green, not begun")
      tab.back()
    }
  }

  expect not advice(tab).contains("In one plan") and dreams_by_house(tab) == ["LAD>SAD"]
}

test "dreams that couldn't be saved are joined only to those of another tab's that fit them" {
  set_time_limit(120s)
  (tab, other) = (open_tab("/"), open_tab("/"))
  tab.set_storage_full(true)
  send(tab, "N, letter 3 of SIN", "LAD into LAND")
  tab.press("h")
  tab.set_storage_full(false)
  for _ in 0..3 { other.click("Hint") }
  expect dreams_by_house(other) == ["LAD>SAD", "PAL>ALL", "SIN>PIN"]
  expect dreams_by_house(tab) == ["LAD>AND", "PAL>ALL"]
  tab.press("h")
  expect dreams_by_house(other) == ["LAD>AND", "PAL>ALL", "SIN>SIP"]
    and dreams_by_house(tab) == dreams_by_house(other)
}

test "forgetting a town's hints leaves its plan, its award and other towns' hints" {
  set_time_limit(120s)
  tab = open_tab("/?town=hamlet-2")
  tab.click("Hint")
  tab.visit("/?town=hamlet-1")
  plan_a_win(tab)
  ring_and_return_to_morning(tab)
  for _ in 0..2 { tab.click("Hint") }
  tab.click("Forget hints")
  tab.reload()
  expect tab.count(css(".dream")) == 0 and not tab.is_visible("Forget hints")
  expect windows(tab) == ["SAD", "ALL", "PIN"]
  tab.click("Towns")
  expect tab.is_visible("1, Vowel End, grand loop")

  tab.visit("/?town=hamlet-2")
  expect dreams(tab) == ["FIX"]
  tab.visit("/?town=hamlet-1")
  for _ in 0..3 { tab.click("Hint") }
  expect dreams(tab) == ["SAD", "ALL", "PIN"] and tab.is_enabled("Hint")
}

test "forgotten hints go from every tab with their message, and Undo doesn't bring them back" {
  (tab, other) = (open_tab("/"), open_tab("/"))
  send(tab, "P, letter 1 of PAL", "SIN into SPIN")
  tab.click("Hint")
  expect advice(tab).ends_with("SIN becomes PIN.") and dreams(other) == ["PIN"]
  each(tab, other).click("Forget hints")
  expect tab.count(css(".dream")) == 0 and other.count(css(".dream")) == 0
  expect advice(tab) == "SPIN has one letter too many. Who moves out?"
  tab.click("Undo")
  expect windows(tab) == ["LAD", "PAL", "SIN"] and tab.count(css(".dream")) == 0
  tab.click("Hint")
  expect dreams(tab) == ["SAD"] and advice(tab).ends_with("LAD becomes SAD.")
}

test "Forget hints ends what Hint said for good, but not what Check said" {
  set_time_limit(120s)
  (tab, other) = (open_tab("/"), open_tab("/"))
  for _ in 0..each(1, 4) { tab.click("Hint") }
  other.click("Check")
  other.click("Forget hints")
  expect advice(other) == "This plan can still win, and as a grand loop."
  for _ in 0..3 { other.click("Hint") }
  expect advice(tab) == "Pick a letter in any house to move it out."
}

test "Forget hints is offered only in the morning, and doesn't move Hint as it appears" {
  set_time_limit(120s)
  tab = open_tab("/")
  plan_a_win(tab)
  (width, height) = each((1280, 800), (390, 700), (844, 390))
  tab.resize(width, height)
  hint = tab.bounding_box("Hint")
  expect not tab.is_visible("Forget hints")
  tab.click("Hint")
  expect tab.is_visible("Forget hints") and tab.bounding_box("Hint") == hint
  ring(tab)
  expect not tab.is_visible("Forget hints")
  wait(5s)
  expect not tab.is_visible("Forget hints")
  tab.click("Back to morning")
  expect tab.is_visible("Forget hints")
}
