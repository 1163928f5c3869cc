// What the tabs that are open keep, when the save is damaged and another tab starts afresh.
import random
import test_tabs { BrowserTab, css, open_blank_tab, open_tab }
import ./playing { plan_a_win, ring_and_wait, send, windows }
import ./saves { store_save, stored_save, with_negative }

with test_tabs

const started_afresh = "Your saved towns couldn't be read, so the game has started afresh."

fn dreams(tab: BrowserTab) -> List<Text> { tab.texts(css(".dream")) }

fn spoil(tab: BrowserTab, is_heard: Bool) {
  store_save(tab, with_negative(stored_save(tab), "from", 1), is_heard: is_heard)
}

test "a tab keeps its town when a second starts afresh, saves it again, and still hears Clear" {
  set_time_limit(120s)
  first = open_tab("/?town=hamlet-1")
  plan_a_win(first)
  first.click("Hint")
  spoil(first, each(true, false))
  second = open_tab("/?town=hamlet-2")
  expect second.is_visible(started_afresh)
  send(second, "M, letter 1 of MIX", "RUB into MRUB")
  expect windows(first) == ["SAD", "ALL", "PIN"] and dreams(first) == ["SAD"]

  first.click("Cancel the van from LAD to PAL")
  first.reload()
  second.reload()
  expect windows(first) == ["SLAD", "AL", "PIN"] and dreams(first) == ["SAD"]
  expect windows(second) == ["IX", "MRUB", "FAT"]

  second.visit("/?town=hamlet-1")
  second.click("Clear")
  second.click("Forget hints")
  expect windows(first) == ["LAD", "PAL", "SIN"] and dreams(first) == []
}

test "it keeps the plan, the hints and the award of a town that it has left, too" {
  set_time_limit(120s)
  first = open_tab("/?town=hamlet-1")
  plan_a_win(first)
  first.click("Hint")
  ring_and_wait(first)
  first.click("On to a village")
  spoil(first, true)
  second = open_tab("/?town=hamlet-1")
  expect windows(second) == ["LAD", "PAL", "SIN"] and dreams(second) == []
  first.click("Hint")
  expect windows(second) == ["SAD", "ALL", "PIN"] and dreams(second) == ["SAD"]
  second.click("Towns")
  expect second.is_visible("1, Vowel End, grand loop")
}

type Deed = book | clear | undo | hint | forget | reload | spoil | spoil_and_reload

// Its keys can be pressed in the simulated browser, which is quicker than clicks in Chromium.
fn carry_out(tab: BrowserTab, deed: Deed, house: Int) {
  match deed {
    :book => {
      tab.press_in(css("#letter-{house}-0"), "enter")
      tab.press_in(css(".house.tint-{(house + 2) % 3} .gap:nth-child(1 of .gap)"), "enter")
    }
    :clear => if tab.is_enabled("Clear") { tab.press_in("Clear", "enter") }
    :undo => tab.press("ctrl+z")
    :hint => tab.press("h")
    :forget => if tab.is_visible("Forget hints") { tab.press_in("Forget hints", "enter") }
    :reload => tab.reload()
    :spoil | :spoil_and_reload => {
      store_save(tab, "spoiled", is_heard: house > 0)
      if deed == :spoil_and_reload { tab.reload() }
    }
  }
}

// A town's vans and its dreams come and go separately.
fn parts(tab: BrowserTab) -> List<List<Text>> {
  [if tab.count(css(".van")) == 0 { [] } else { windows(tab) }, dreams(tab)]
}

test "however often the save is spoiled, a tab loses only what a player changes, and hears each change" {
  set_time_limit(120s)
  var rng = random.new(each(0..8))
  towns = ["hamlet-1", "hamlet-1", "hamlet-1", "hamlet-2"]
  open_blank_tab().store(:local, "sound", "false")
  tabs = towns.map(town => open_tab("/?town={town}"))
  var before = tabs.map(parts)
  for _ in 0..60 {
    (actor, deed) = (rng.below(tabs.size), Deed.all[rng.below(Deed.all.size)])
    carry_out(tabs[actor], deed, rng.below(3))
    after = tabs.map(parts)
    is_reload = deed is :reload | :spoil_and_reload
    for other in 0..tabs.size {
      if other == actor and is_reload { continue }
      for part, changers in [[Deed.book, :clear, :undo].list(), [Deed.hint, :forget].list()] {
        is_changed = changers.has(deed) and after[actor][part] != before[actor][part]
        if is_changed and towns[other] == towns[actor] {
          expect after[other][part] == after[actor][part]
        } else if not before[other][part].is_empty() {
          expect after[other][part] == before[other][part]
        }
      }
    }

    before = after
  }
}
