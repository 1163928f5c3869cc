// Crude words as the player meets them. Hint steers round them, or else keeps them secret.
import test_tabs { BrowserTab, css, open_tab }
import ./helpers { van }
import ./playing { check, dreams_by_house, hint, ring_and_wait, send, send_to_gap, signs, windows }
import ./saves { SavedTown, open_with_save, save_of }

with test_tabs

// Gives the house and the word that each of the next hints names.
fn next_hints(tab: BrowserTab, count: Int) -> Text {
  var said = List<Text>()
  for _ in 0..count {
    sentence = hint(tab).replace("In one plan that works, ", "")
    said.push(sentence.replace(" becomes ", ">").replace(".", ""))
  }

  said.join(" ")
}

test "hints take rarer words in place of a crude one" {
  set_time_limit(120s)
  tab = open_tab("/?town=village-16")
  send(tab, "D, letter 1 of DYE", "EARL into DEARL")
  expect next_hints(tab, 5) == "EARL>DEAR DYE>YEN TINT>TILT KEEP>KEPI SUIT>SUET"
  expect dreams_by_house(tab) == ["DYE>YEN", "EARL>DEAR", "TINT>TILT", "KEEP>KEPI", "SUIT>SUET"]
}

test "every house gets a dream from a win with no crude word" {
  set_time_limit(120s)
  tab = open_tab("/?town=village-8")
  send(tab, "T, letter 4 of SILT", "SAP into SATP")
  expect next_hints(tab, 5) == "SAP>SAT DAMP>CAMP SILT>SILO COLA>CLAP CHIN>HIND"
  expect hint(tab) == "Every house has its dream."
}

test "PROOF dreams of ROOFS, and not of a slur" {
  set_time_limit(120s)
  tab = open_tab("/?town=city-21")
  send_to_gap(tab, "S, letter 1 of SHAVE", "PROOF", 5)
  expect hint(tab) == "In one plan that works, PROOF becomes ROOFS."
  expect next_hints(tab, 1) == "FLAG>FANG"
}

test "dreams are taken down if keeping them would lead to a crude word" {
  set_time_limit(120s)
  tab = open_tab("/?town=village-31")
  expect next_hints(tab, 4) == "ARE>ARM SANG>SAGE DUKE>DUCK SCAN>SANE"
  send(tab, "E, letter 4 of DUKE", "ARE into EARE")
  expect hint(tab) == "In one plan that works, ARE becomes EAR. Some earlier dreams no longer fit."
  expect dreams_by_house(tab) == ["ARE>EAR", "SANG>SAGE"]
  tab.reload()
  expect dreams_by_house(tab) == ["ARE>EAR", "SANG>SAGE"]
  expect next_hints(tab, 3) == "DUKE>DUSK SCAN>CLAN MAIL>MAIN"
}

test "every earlier dream may have to go, to keep a crude word out" {
  set_time_limit(120s)
  tab = open_tab("/?town=village-60")
  expect next_hints(tab, 2) == "CHAT>CART PAT>SPA"
  send_to_gap(tab, "T, letter 1 of TOIL", "SWAT", 4)
  expect hint(tab)
    == "In one plan that works, SWAT becomes WATT. Some earlier dreams no longer fit."
  expect dreams_by_house(tab) == ["SWAT>WATT"]
  expect next_hints(tab, 4) == "CHAT>CAST PAT>HAT CORK>PORK TOIL>COIL"
}

test "a town that can be won with a crude word has the hints that it always had" {
  expect next_hints(open_tab("/?town=hamlet-13"), 3) == "TIE>TIN NOR>OUR GUT>GET"
}

fn dreams_read_aloud(tab: BrowserTab) -> List<Text> {
  tab.texts(css(".morning-word")).filter_map(name => {
    dream = css(".house[aria-label='{name}'] .dream")
    if tab.count(dream) == 0 { none } else { tab.attribute(dream, "aria-label") }
  })
}

test "a player who spells a crude word gets the tick, the light and the award" {
  set_time_limit(120s)
  tab = open_tab("/?town=hamlet-13")
  send(tab, "N, letter 1 of NOR", "GUT into GUTN")
  send(tab, "T, letter 3 of GUT", "TIE into TIET")
  send(tab, "E, letter 3 of TIE", "NOR into ORE")
  expect windows(tab) == ["TIT", "ORE", "GUN"]
  expect signs(tab) == ["✓ new word", "✓ new word", "✓ new word"]
  expect check(tab) == "This plan wins. Ring the bell!"

  // Hint doesn't repeat it.
  for _ in 0..3 { tab.click("Hint") }
  expect dreams_by_house(tab) == ["TIE>?", "NOR>ORE", "GUT>GUN"]

  ring_and_wait(tab)
  expect tab.count(css(".lit")) == 3 and windows(tab) == ["TIT", "ORE", "GUN"]
  tab.click("Towns")
  expect tab.is_visible("13, Verse End, grand loop")
}

test "if the plan can win only with a crude word, that word stays secret in every tab" {
  set_time_limit(120s)
  (tab, other) = (open_tab("/?town=hamlet-13"), open_tab("/?town=hamlet-13"))
  send(tab, "T, letter 3 of GUT", "TIE into TIET")
  expect check(tab) == "This plan can still win, and as a grand loop."
  expect hint(tab) == "In one plan that works, TIE becomes a secret word."
  expect hint(tab) == "In one plan that works, NOR becomes ORE."
  expect hint(tab) == "In one plan that works, GUT becomes GNU."
  expect hint(tab) == "Every house has its dream."

  tab.reload()
  for it in [tab, other] {
    expect dreams_by_house(it) == ["TIE>?", "NOR>ORE", "GUT>GNU"]
    expect dreams_read_aloud(it) == ["Dreams of a secret word", "Dreams of ORE", "Dreams of GNU"]
  }
}

test "DISK's dream stays secret, though the player may still spell it" {
  set_time_limit(120s)
  tab = open_tab("/?town=village-28")
  send_to_gap(tab, "E, letter 2 of REAR", "DISK", 4)
  expect check(tab) == "This plan can still win, and as a grand loop."
  expect hint(tab) == "In one plan that works, DISK becomes a secret word."
  expect dreams_by_house(tab) == ["DISK>?"] and next_hints(tab, 1) == "FOUR>FORD"
  send_to_gap(tab, "S, letter 3 of DISK", "PEN", 3)
  expect tab.texts(css(".house[aria-label='DISK'] .room")).join("") == "DIKE"
  expect tab.texts(css(".house[aria-label='DISK'] .sign")) == ["✓ new word"]
}

// Hint once gave DEAR, EYE and TITS in village-16, and saved them like this.
fn open_with_crude_dream() -> BrowserTab {
  town = SavedTown {
    vans: [van(0, 0, 1, 0)],
    dreamers: [1, 0, 2],
    dream_vans: [
      van(0, 0, 1, 0), van(1, 3, 3, 3), van(3, 1, 0, 0), van(2, 2, 4, 2), van(4, 0, 2, 4),
    ],
    award: "nothing",
  }

  open_with_save(save_of([("village-16", town)]), address: "/?town=village-16")
}

test "a crude dream in an older save is secret, until the next hint takes it down" {
  tab = open_with_crude_dream()
  expect dreams_by_house(tab) == ["DYE>EYE", "EARL>DEAR", "TINT>?"]
  expect dreams_read_aloud(tab) == ["Dreams of EYE", "Dreams of DEAR", "Dreams of a secret word"]
  expect hint(tab) == "In one plan that works, DYE becomes YEN. Some earlier dreams no longer fit."
  expect dreams_by_house(tab) == ["DYE>YEN", "EARL>DEAR"]
}
