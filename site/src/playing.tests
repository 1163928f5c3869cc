// Steps and questions for the page's tests. The first town is LAD, PAL and SIN.
import test_tabs { BrowserTab, css }

pub fn send(tab: BrowserTab, letter: Str, destination: Str) {
  tab.click(letter)
  tab.click("Turn {destination}")
}

// What each house's windows spell, in the order of the houses.
pub fn windows(tab: BrowserTab) -> List<Text> {
  List.filled_by(
    tab.count(css(".house")),
    house => tab.texts(css(".house.tint-{house} .room")).join(""),
  )
}

pub fn signs(tab: BrowserTab) -> List<Text> {
  List.filled_by(
    tab.count(css(".house")),
    house => tab.texts(css(".house.tint-{house} .sign")).join(""),
  )
}

pub fn is_holding(tab: BrowserTab) -> Bool { tab.count(css(".gap")) > 0 }

pub fn advice(tab: BrowserTab) -> Text { tab.texts(css(".advice")).join("") }
