// Hints that build on the player's plan, as the player meets them.
import test_tabs { BrowserTab, css, open_tab, wait }
import ./helpers { van }
import ./playing {
  advice, check, marks, plan_a_win, ring_and_wait, send, send_s_to_tilt, send_t_to_sold,
  send_to_gap, signs, turn_pal_into_all, windows,
}
import ./saves { SavedTown, open_with_save, save_of }

with test_tabs

fn hint(tab: BrowserTab) -> Text {
  tab.click("Hint")
  advice(tab)
}

// Each dream, after the name of its house.
fn dreams(tab: BrowserTab) -> List<Text> {
  tab.texts(css(".morning-word")).flat_map(name => {
    tab.texts(css(".house[aria-label='{name}'] .dream")).map(word => "{name}>{word}")
  })
}

test "if the plan can't win, Hint does what Check does, and leaves the dreams alone" {
  set_time_limit(120s)
  (tab, hints) = (open_tab("/?town=village-3"), each(0, 2))
  for _ in 0..hints { tab.click("Hint") }
  before = dreams(tab)
  send_t_to_sold(tab)
  send_s_to_tilt(tab)
  expect hint(tab) == "This plan can't win. Cancel the S from SOLD." and marks(tab) == "S"
  expect dreams(tab) == before and before.size == hints and tab.is_visible("Cancel marked")
}

test "hints go on from PEAR and ROLE, with everyday words" {
  set_time_limit(120s)
  tab = open_tab("/?town=village-2")
  send(tab, "L, letter 4 of EARL", "ROPE into ROLPE")
  send(tab, "P, letter 3 of ROPE", "EARL into PEAR")
  for _ in 0..3 { tab.click("Hint") }
  expect dreams(tab).sorted() == ["COB>COT", "PUMP>BUMP", "SWAT>SWAP"]
}

test "a van leaves the dreams alone, and the next hint takes down those that don't fit it" {
  set_time_limit(120s)
  (tab, other) = (open_tab("/"), open_tab("/"))
  for _ in 0..3 { tab.click("Hint") }
  expect hint(tab) == "Every house has its dream."
  send(tab, "N, letter 3 of SIN", "LAD into LAND")
  expect dreams(tab) == ["LAD>SAD", "PAL>ALL", "SIN>PIN"]

  expect hint(tab) == "In one plan that works, LAD becomes AND. Some earlier dreams no longer fit."
  expect dreams(tab) == ["LAD>AND", "PAL>ALL"] and dreams(other) == dreams(tab)
  tab.reload()
  expect dreams(tab) == ["LAD>AND", "PAL>ALL"] and advice(tab).starts_with("LAND has one letter")
  expect hint(tab) == "In one plan that works, SIN becomes SIP."

  turn_pal_into_all(tab)
  send(tab, "P, letter 1 of PAL", "SIN into SIP")
  expect check(tab) == "This plan wins. Ring the bell!"
  tab.click("Clear")
  expect dreams(tab) == ["LAD>AND", "PAL>ALL", "SIN>SIP"]
  expect hint(tab) == "Every house has its dream."
}

test "a save from before Check has the same dreams, and hints go on from them" {
  set_time_limit(120s)
  town = SavedTown { vans: [], dreamers: [0, 1], award: "nothing" }
  tab = open_with_save(save_of([("city-1", town)], last_visited: "city-1"))
  expect dreams(tab) == ["TRUST>RUSTY", "ROGUE>ARGUE"]
  expect check(tab) == "This plan can still win, and as a grand loop."
  expect hint(tab) == "In one plan that works, RISE becomes ROSE."
  expect dreams(tab) == ["TRUST>RUSTY", "ROGUE>ARGUE", "RISE>ROSE"]
}

type Ending = a_change | a_change_elsewhere | the_bell | leaving

test "Hint's sentence lasts until the plan changes, the bell rings or the town is left" {
  set_time_limit(120s)
  tab = open_tab("/")
  plan_a_win(tab)
  tab.click("Hint")
  tab.click("A, letter 2 of LAD")
  expect advice(tab).starts_with("Where will A live?")
  tab.press("escape")
  wait(1m)
  expect advice(tab) == "In one plan that works, LAD becomes SAD."
  match each(Ending.all) {
    :a_change => tab.click("Undo")
    :a_change_elsewhere => open_tab("/").click("Clear")
    :the_bell => {
      ring_and_wait(tab)
      tab.click("Back to morning")
    }
    :leaving => {
      tab.click("Towns")
      tab.click("2, Serif Green, not begun")
      tab.back()
    }
  }

  expect not advice(tab).contains("In one plan") and dreams(tab) == ["LAD>SAD"]
}

test "Forget hints ends what Hint said for good, but not what Check said" {
  set_time_limit(120s)
  (tab, other) = (open_tab("/"), open_tab("/"))
  for _ in 0..each(1, 4) { tab.click("Hint") }
  other.click("Check")
  other.click("Forget hints")
  expect advice(other) == "This plan can still win, and as a grand loop."
  for _ in 0..3 { other.click("Hint") }
  expect advice(tab) == "Pick a letter in any house to move it out."
}

test "dreams that couldn't be saved are joined only to those of another tab's that fit them" {
  set_time_limit(120s)
  (tab, other) = (open_tab("/"), open_tab("/"))
  tab.set_storage_full(true)
  send(tab, "N, letter 3 of SIN", "LAD into LAND")
  tab.press("h")
  tab.set_storage_full(false)
  for _ in 0..3 { other.click("Hint") }
  expect dreams(other) == ["LAD>SAD", "PAL>ALL", "SIN>PIN"]
  expect dreams(tab) == ["LAD>AND", "PAL>ALL"]
  tab.press("h")
  expect dreams(other) == ["LAD>AND", "PAL>ALL", "SIN>SIP"] and dreams(tab) == dreams(other)
}

// Gives the house and the word that each of the next hints names.
fn next_hints(tab: BrowserTab, count: Int) -> Text {
  var said = List<Text>()
  for _ in 0..count {
    sentence = hint(tab).replace("In one plan that works, ", "")
    said.push(sentence.replace(" becomes ", ">").replace(".", ""))
  }

  said.join(" ")
}

test "hints take rarer words in place of a crude one" {
  set_time_limit(120s)
  tab = open_tab("/?town=village-16")
  send(tab, "D, letter 1 of DYE", "EARL into DEARL")
  expect next_hints(tab, 5) == "EARL>DEAR DYE>YEN TINT>TILT KEEP>KEPI SUIT>SUET"
  expect dreams(tab) == ["DYE>YEN", "EARL>DEAR", "TINT>TILT", "KEEP>KEPI", "SUIT>SUET"]
}

test "every house gets a dream from a win with no crude word" {
  set_time_limit(120s)
  tab = open_tab("/?town=village-8")
  send(tab, "T, letter 4 of SILT", "SAP into SATP")
  expect next_hints(tab, 5) == "SAP>SAT DAMP>CAMP SILT>SILO COLA>CLAP CHIN>HIND"
  expect hint(tab) == "Every house has its dream."
}

test "dreams are taken down if keeping them would lead to a crude word" {
  set_time_limit(120s)
  tab = open_tab("/?town=village-31")
  expect next_hints(tab, 4) == "ARE>ARM SANG>SAGE DUKE>DUCK SCAN>SANE"
  send(tab, "E, letter 4 of DUKE", "ARE into EARE")
  expect hint(tab) == "In one plan that works, ARE becomes EAR. Some earlier dreams no longer fit."
  expect dreams(tab) == ["ARE>EAR", "SANG>SAGE"]
  tab.reload()
  expect dreams(tab) == ["ARE>EAR", "SANG>SAGE"]
  expect next_hints(tab, 3) == "DUKE>DUSK SCAN>CLAN MAIL>MAIN"
}

test "every earlier dream may have to go, to keep a crude word out" {
  set_time_limit(120s)
  tab = open_tab("/?town=village-60")
  expect next_hints(tab, 2) == "CHAT>CART PAT>SPA"
  send_to_gap(tab, "T, letter 1 of TOIL", "SWAT", 4)
  expect hint(tab)
    == "In one plan that works, SWAT becomes WATT. Some earlier dreams no longer fit."
  expect dreams(tab) == ["SWAT>WATT"]
  expect next_hints(tab, 4) == "CHAT>CAST PAT>HAT CORK>PORK TOIL>COIL"
}

test "a town that can be won with a crude word has the hints that it always had" {
  expect next_hints(open_tab("/?town=hamlet-13"), 3) == "TIE>TIN NOR>OUR GUT>GET"
}

fn dreams_read_aloud(tab: BrowserTab) -> List<Text> {
  tab.texts(css(".morning-word")).filter_map(name => {
    dream = css(".house[aria-label='{name}'] .dream")
    if tab.count(dream) == 0 { none } else { tab.attribute(dream, "aria-label") }
  })
}

test "a player who spells a crude word gets the tick, the light and the award" {
  set_time_limit(120s)
  tab = open_tab("/?town=hamlet-13")
  send(tab, "N, letter 1 of NOR", "GUT into GUTN")
  send(tab, "T, letter 3 of GUT", "TIE into TIET")
  send(tab, "E, letter 3 of TIE", "NOR into ORE")
  expect windows(tab) == ["TIT", "ORE", "GUN"]
  expect signs(tab) == ["✓ new word", "✓ new word", "✓ new word"]
  expect check(tab) == "This plan wins. Ring the bell!"

  // Hint doesn't repeat it.
  for _ in 0..3 { tab.click("Hint") }
  expect dreams(tab) == ["TIE>?", "NOR>ORE", "GUT>GUN"]

  ring_and_wait(tab)
  expect tab.count(css(".lit")) == 3 and windows(tab) == ["TIT", "ORE", "GUN"]
  tab.click("Towns")
  expect tab.is_visible("13, Verse End, grand loop")
}

test "if the plan can win only with a crude word, that word stays secret in every tab" {
  set_time_limit(120s)
  (tab, other) = (open_tab("/?town=hamlet-13"), open_tab("/?town=hamlet-13"))
  send(tab, "T, letter 3 of GUT", "TIE into TIET")
  expect check(tab) == "This plan can still win, and as a grand loop."
  expect hint(tab) == "In one plan that works, TIE becomes a secret word."
  expect hint(tab) == "In one plan that works, NOR becomes ORE."
  expect hint(tab) == "In one plan that works, GUT becomes GNU."
  expect hint(tab) == "Every house has its dream."

  tab.reload()
  for it in [tab, other] {
    expect dreams(it) == ["TIE>?", "NOR>ORE", "GUT>GNU"]
    expect dreams_read_aloud(it) == ["Dreams of a secret word", "Dreams of ORE", "Dreams of GNU"]
  }
}

// Hint once gave DEAR, EYE and TITS in village-16, and saved them like this.
fn open_with_crude_dream() -> BrowserTab {
  town = SavedTown {
    vans: [van(0, 0, 1, 0)],
    dreamers: [1, 0, 2],
    dream_vans: [
      van(0, 0, 1, 0), van(1, 3, 3, 3), van(3, 1, 0, 0), van(2, 2, 4, 2), van(4, 0, 2, 4),
    ],
    award: "nothing",
  }

  open_with_save(save_of([("village-16", town)]), address: "/?town=village-16")
}

test "a crude dream in an older save is secret, until the next hint takes it down" {
  tab = open_with_crude_dream()
  expect dreams(tab) == ["DYE>EYE", "EARL>DEAR", "TINT>?"]
  expect dreams_read_aloud(tab) == ["Dreams of EYE", "Dreams of DEAR", "Dreams of a secret word"]
  expect hint(tab) == "In one plan that works, DYE becomes YEN. Some earlier dreams no longer fit."
  expect dreams(tab) == ["DYE>YEN", "EARL>DEAR"]
}

test "PROOF dreams of ROOFS, and not of a slur" {
  set_time_limit(120s)
  tab = open_tab("/?town=city-21")
  send_to_gap(tab, "S, letter 1 of SHAVE", "PROOF", 5)
  expect hint(tab) == "In one plan that works, PROOF becomes ROOFS."
  expect next_hints(tab, 1) == "FLAG>FANG"
}

test "DISK's dream stays secret, though the player may still spell it" {
  set_time_limit(120s)
  tab = open_tab("/?town=village-28")
  send_to_gap(tab, "E, letter 2 of REAR", "DISK", 4)
  expect check(tab) == "This plan can still win, and as a grand loop."
  expect hint(tab) == "In one plan that works, DISK becomes a secret word."
  expect dreams(tab) == ["DISK>?"] and next_hints(tab, 1) == "FOUR>FORD"
  send_to_gap(tab, "S, letter 3 of DISK", "PEN", 3)
  expect tab.texts(css(".house[aria-label='DISK'] .room")).join("") == "DIKE"
  expect tab.texts(css(".house[aria-label='DISK'] .sign")) == ["✓ new word"]
}
