// What the tabs that are open keep, when the save is damaged and another tab starts afresh.
import test_tabs { BrowserTab, css, open_tab }
import ./playing { plan_a_win, ring_and_wait, send, windows }

with test_tabs

const started_afresh = "Your saved towns couldn't be read, so the game has started afresh."

fn dreams(tab: BrowserTab) -> List<Text> { tab.texts(css(".dream")) }

fn spoil(tab: BrowserTab, is_heard: Bool) {
  text = tab.stored(:local, "journal") else panic("no journal is saved")
  tab.store(:local, "journal", text.replace(`"from":1`, `"from":-1`), is_heard: is_heard)
}

test "a tab keeps its town when a second starts afresh, saves it again, and still hears Clear" {
  set_time_limit(120s)
  first = open_tab("/?town=hamlet-1")
  plan_a_win(first)
  first.click("Hint")
  spoil(first, each(true, false))
  second = open_tab("/?town=hamlet-2")
  expect second.is_visible(started_afresh)
  send(second, "M, letter 1 of MIX", "RUB into MRUB")
  expect windows(first) == ["SAD", "ALL", "PIN"] and dreams(first) == ["SAD"]

  first.click("Cancel the van from LAD to PAL")
  first.reload()
  second.reload()
  expect windows(first) == ["SLAD", "AL", "PIN"] and dreams(first) == ["SAD"]
  expect windows(second) == ["IX", "MRUB", "FAT"]

  second.visit("/?town=hamlet-1")
  second.click("Clear")
  second.click("Forget hints")
  expect windows(first) == ["LAD", "PAL", "SIN"] and dreams(first) == []
}

test "it keeps the plan, the hints and the award of a town that it has left, too" {
  set_time_limit(120s)
  first = open_tab("/?town=hamlet-1")
  plan_a_win(first)
  first.click("Hint")
  ring_and_wait(first)
  first.click("On to a village")
  spoil(first, true)
  second = open_tab("/?town=hamlet-1")
  expect windows(second) == ["LAD", "PAL", "SIN"] and dreams(second) == []
  first.click("Hint")
  expect windows(second) == ["SAD", "ALL", "PIN"] and dreams(second) == ["SAD"]
  second.click("Towns")
  expect second.is_visible("1, Vowel End, grand loop")
}
