// Steps and questions for the page's tests. The first town is LAD, PAL and SIN.
import test_tabs { BrowserTab, css, open_tab, wait }

pub fn send(tab: BrowserTab, letter: Str, destination: Str) {
  tab.click(letter)
  tab.click("Turn {destination}")
}

// What each house's windows spell, in the order of the houses.
pub fn windows(tab: BrowserTab) -> List<Text> {
  List.filled_by(
    tab.count(css(".house")),
    house => tab.texts(css(".house.tint-{house} .room")).join(""),
  )
}

pub fn signs(tab: BrowserTab) -> List<Text> {
  List.filled_by(
    tab.count(css(".house")),
    house => tab.texts(css(".house.tint-{house} .sign")).join(""),
  )
}

pub fn dreams(tab: BrowserTab) -> List<Text> { tab.texts(css(".dream")) }

// Each dream, after the name of its house.
pub fn dreams_by_house(tab: BrowserTab) -> List<Text> {
  tab.texts(css(".morning-word")).flat_map(name => {
    tab.texts(css(".house[aria-label='{name}'] .dream")).map(word => "{name}>{word}")
  })
}

pub fn is_holding(tab: BrowserTab) -> Bool { tab.count(css(".gap")) > 0 }

pub fn advice(tab: BrowserTab) -> Text { tab.texts(css(".advice")).join("") }

// The buttons and links that the desk offers.
pub fn controls(tab: BrowserTab) -> List<Text> { tab.texts(css(".desk :is(button, a)")) }

// This makes SAD, ALL and PIN, by the steps in README.md.
pub fn plan_a_win(tab: BrowserTab) {
  send(tab, "P, letter 1 of PAL", "SIN into PSIN")
  send(tab, "S, letter 1 of SIN", "LAD into SLAD")
  turn_pal_into_all(tab)
}

pub fn turn_pal_into_all(tab: BrowserTab) {
  tab.click("L, letter 1 of LAD")

  // The gaps on both sides of PAL's own L make ALL, so they have the same label.
  tab.click(css(".house.tint-1 .gap:nth-child(3 of .gap)"))
}

pub fn ring(tab: BrowserTab) {
  // With fewer frames, the drive is quicker to test.
  tab.set_frame_rate(4)
  tab.click("Ring the bell")
}

pub fn ring_and_wait(tab: BrowserTab) {
  ring(tab)
  wait(5s)
}

pub fn ring_and_return_to_morning(tab: BrowserTab) {
  ring_and_wait(tab)
  tab.click("Back to morning")
}

pub fn check(tab: BrowserTab) -> Text {
  tab.click("Check")
  advice(tab)
}

pub fn hint(tab: BrowserTab) -> Text {
  tab.click("Hint")
  advice(tab)
}

// In village-3, these two vans make SILT and TOLD, and leave the other houses no way to win.
pub fn send_t_to_sold(tab: BrowserTab) { send_to_gap(tab, "T, letter 1 of TILT", "SOLD", 0) }

pub fn send_s_to_tilt(tab: BrowserTab) { send_to_gap(tab, "S, letter 1 of SOLD", "TILT", 0) }

pub fn open_with_silt_and_told() -> BrowserTab {
  tab = open_tab("/?town=village-3")
  send_t_to_sold(tab)
  send_s_to_tilt(tab)
  tab
}

pub const cancel_the_s = "This plan can't win. Cancel the S from SOLD."

// This counts the gaps that show, from 0, since two of them can have the same label.
pub fn send_to_gap(tab: BrowserTab, letter: Str, house: Str, gap: Int) {
  tab.click(letter)
  tab.click(css(".house[aria-label='{house}'] .gap:nth-child({gap + 1} of .gap)"))
}

// In city-1, no win keeps more than one of these vans.
pub fn send_first_letters_round_city(tab: BrowserTab) {
  houses = "TRUST ROGUE RISE PLANT CLAY STOCK UPON COACH WEEDY QUIET LINK".words().list()
  for turn, house in houses {
    send_to_gap(tab, "{Char(house[0])}, letter 1 of {house}", houses[(turn + 1) % houses.size], 0)
  }
}

// The letters in the marked vans, in the order of booking.
pub fn marks(tab: BrowserTab) -> Text { tab.texts(css(".van.marked")).join("") }
