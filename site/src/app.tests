import test_tabs { css, open_tab }
import ./playing { advice, ring_and_wait, send, signs, turn_pal_into_all, windows }

with test_tabs

test "the first town has three houses, each with its word on the roof and at the windows" {
  tab = open_tab("/")
  expect tab.texts(css(".morning-word")) == ["LAD", "PAL", "SIN"]
  expect tab.texts(css(".room")).join("") == "LADPALSIN"
}

test "a plan that the town wasn't built from wins too" {
  tab = open_tab("/")
  send(tab, "P, letter 1 of PAL", "LAD into LADP")
  send(tab, "D, letter 3 of LAD", "PAL into DAL")
  expect advice(tab).starts_with("SIN is left out.")

  send(tab, "N, letter 3 of SIN", "LAD into LAN")
  send(tab, "P, letter 1 of PAL", "SIN into SIP")
  turn_pal_into_all(tab)
  send(tab, "N, letter 3 of SIN", "LAD into AND")
  ring_and_wait(tab)
  expect windows(tab) == ["AND", "ALL", "SIP"] and tab.is_visible("On to a village")
}

test "a whole city moves" {
  set_time_limit(120s)
  tab = open_tab("/?town=city-1")
  send(tab, "T, letter 1 of TRUST", "WEEDY into TWEEDY")
  send(tab, "Y, letter 5 of WEEDY", "UPON into UPONY")
  send(tab, "U, letter 1 of UPON", "COACH into COUACH")
  send(tab, "A, letter 3 of COACH", "ROGUE into AROGUE")
  send(tab, "O, letter 2 of ROGUE", "RISE into RIOSE")
  send(tab, "I, letter 2 of RISE", "PLANT into PLAINT")
  send(tab, "L, letter 2 of PLANT", "QUIET into QUILET")
  send(tab, "E, letter 4 of QUIET", "STOCK into STOCKE")
  send(tab, "C, letter 4 of STOCK", "LINK into LINCK")
  send(tab, "N, letter 3 of LINK", "CLAY into CLAYN")
  send(tab, "Y, letter 4 of CLAY", "TRUST into RUSTY")
  expect tab.is_visible("11 of 11 vans booked") and tab.is_visible("Grand loop of 11 vans")

  ring_and_wait(tab)
  expect windows(tab).join(" ") == "RUSTY ARGUE ROSE PAINT CLAN STOKE PONY COUCH TWEED QUILT LICK"
  expect tab.count(css(".lit")) == 11 and tab.texts(css(".desk a")) == ["Another city"]
}

test "clicking around at random breaks nothing" {
  set_time_limit(120s)
  open_tab("/?town=village-2").run_random_steps(40)
}

test "ADS, ALL and PIN win the first town" {
  set_time_limit(120s)
  tab = open_tab("/")
  send(tab, "P, letter 1 of PAL", "SIN into PSIN")
  send(tab, "S, letter 1 of SIN", "LAD into LADS")
  turn_pal_into_all(tab)
  expect windows(tab) == ["ADS", "ALL", "PIN"]
  expect signs(tab) == ["✓ new word", "✓ new word", "✓ new word"]
  ring_and_wait(tab)
  expect advice(tab) == "Every light is on, and the vans drove one grand loop!"
}

test "FROST can become FOIST" {
  set_time_limit(120s)
  tab = open_tab("/?town=borough-38")
  send(tab, "R, letter 2 of FROST", "TOWN into TROWN")
  send(tab, "I, letter 3 of PAIR", "FROST into FOIST")
  expect windows(tab)[2] == "FOIST" and signs(tab)[2] == "✓ new word"
}
