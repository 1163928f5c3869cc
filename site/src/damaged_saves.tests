// Saves that break the rules or can't be read, and what the tabs that are already open keep.
import random
import test_tabs { BrowserTab, css, open_blank_tab, open_tab, wait }
import ./helpers { van }
import ./playing { dreams, plan_a_win, ring_and_wait, send, windows }
import ./saves {
  SavedTown, awards, open_with_save, save_of, store_save, stored_save, two_winning_plans,
  with_negative,
}

with test_tabs

const started_afresh = "Your saved towns couldn't be read, so the game has started afresh."

test "saved vans that break the rules are left out" {
  vans = [van(0, 0, 2, 0), van(1, 0, 2, 1), van(2, 7, 9, 0)].list()
  tab = open_with_save(save_of([("hamlet-1", SavedTown { vans })]))
  expect windows(tab) == ["LAD", "AL", "SPIN"]
}

test "a save that can't be read is set aside whole, and the game starts afresh" {
  whole = save_of([
    ("hamlet-2", SavedTown { award: "grand_loop" }),
    ("hamlet-1", SavedTown { vans: [van(0, 0, 1, 0)] }),
  ])
  damaged = with_negative(whole, "leaver", 0)
  tab = open_with_save(damaged)
  expect windows(tab) == ["LAD", "PAL", "SIN"] and awards(tab).is_empty()
  expect tab.stored(:local, "journal.unread") == damaged
}

fn van_from_nowhere() -> Text {
  with_negative(save_of([("hamlet-1", SavedTown { vans: [van(0, 0, 1, 0)] })]), "from", 0)
}

test "the player is told of a save that can't be read, on that visit alone" {
  set_time_limit(120s)
  tab = open_with_save(van_from_nowhere())
  expect windows(tab) == ["LAD", "PAL", "SIN"] and tab.is_visible(started_afresh)
  expect tab.stored(:local, "journal.unread") == van_from_nowhere()
  send(tab, "P, letter 1 of PAL", "SIN into SPIN")
  expect tab.is_visible(started_afresh)
  tab.reload()
  expect windows(tab) == ["LAD", "AL", "SPIN"] and not tab.is_visible(started_afresh)
  expect not open_tab("/", browser: "new").is_visible(started_afresh)
}

// The text is there when the page opens, with or without room to set it aside, or it comes later.
type Spoiling = before | before_and_full | heard | missed

test "however a save is spoiled, its text is kept, and the page says so just if it starts afresh" {
  set_time_limit(120s)
  (text, spoiling) = (each(van_from_nowhere(), `{"entries":`, ""), each(Spoiling.all))
  is_late = spoiling is :heard | :missed
  tab = open_blank_tab()
  store_save(tab, if is_late { two_winning_plans() } else { text })
  tab.set_storage_full(spoiling == :before_and_full)
  tab.visit("/")
  if is_late { store_save(tab, text, is_heard: spoiling == :heard) }

  tab.set_storage_full(false)
  tab.press("h")
  wait(1m)
  expect tab.stored(:local, "journal.unread") == text

  // A tab that was already open still has the towns, and saves them again.
  if is_late {
    expect windows(tab) == ["SAD", "ALL", "PIN"] and not tab.is_visible(started_afresh)
    return
  }

  expect windows(tab) == ["LAD", "PAL", "SIN"]
  expect tab.count(css(".toast"), showing: started_afresh) == 1
  tab.click("Dismiss")
  tab.press("h")
  expect not tab.is_visible(started_afresh)
}

fn spoil(tab: BrowserTab, is_heard: Bool) {
  store_save(tab, with_negative(stored_save(tab), "from", 1), is_heard: is_heard)
}

test "a tab keeps its town when a second starts afresh, saves it again, and still hears Clear" {
  set_time_limit(120s)
  first = open_tab("/?town=hamlet-1")
  plan_a_win(first)
  first.click("Hint")
  spoil(first, each(true, false))
  second = open_tab("/?town=hamlet-2")
  expect second.is_visible(started_afresh)
  send(second, "M, letter 1 of MIX", "RUB into MRUB")
  expect windows(first) == ["SAD", "ALL", "PIN"] and dreams(first) == ["SAD"]

  first.click("Cancel the van from LAD to PAL")
  first.reload()
  second.reload()
  expect windows(first) == ["SLAD", "AL", "PIN"] and dreams(first) == ["SAD"]
  expect windows(second) == ["IX", "MRUB", "FAT"]

  second.visit("/?town=hamlet-1")
  second.click("Clear")
  second.click("Forget hints")
  expect windows(first) == ["LAD", "PAL", "SIN"] and dreams(first) == []
}

test "it keeps the plan, the hints and the award of a town that it has left, too" {
  set_time_limit(120s)
  first = open_tab("/?town=hamlet-1")
  plan_a_win(first)
  first.click("Hint")
  ring_and_wait(first)
  first.click("On to a village")
  spoil(first, true)
  second = open_tab("/?town=hamlet-1")
  expect windows(second) == ["LAD", "PAL", "SIN"] and dreams(second) == []
  first.click("Hint")
  expect windows(second) == ["SAD", "ALL", "PIN"] and dreams(second) == ["SAD"]
  second.click("Towns")
  expect second.is_visible("1, Vowel End, grand loop")
}

// The first tab has planned the win and taken three hints, and the second has started afresh there.
fn open_beside_a_fresh_start() -> (BrowserTab, BrowserTab) {
  first = open_tab("/?town=hamlet-1")
  plan_a_win(first)
  for _ in 0..3 { first.click("Hint") }
  spoil(first, true)
  second = open_tab("/?town=hamlet-1")
  expect windows(second) == ["LAD", "PAL", "SIN"] and dreams(second) == []
  (first, second)
}

test "a van in the tab that started afresh replaces the first tab's plan, and not its dreams" {
  set_time_limit(120s)
  (first, second) = open_beside_a_fresh_start()
  send(second, "D, letter 3 of LAD", "SIN into SIND")
  expect windows(first) == ["LA", "PAL", "SIND"] and dreams(first) == ["SAD", "ALL", "PIN"]
}

test "a hint in the tab that started afresh replaces the first tab's dreams, and not its plan" {
  set_time_limit(120s)
  (first, second) = open_beside_a_fresh_start()
  second.click("Hint")
  expect windows(first) == ["SAD", "ALL", "PIN"] and dreams(first) == ["SAD"]
}

type Deed = book | clear | undo | hint | forget | reload | spoil | spoil_and_reload

// Its keys can be pressed in the simulated browser, which is quicker than clicks in Chromium.
fn carry_out(tab: BrowserTab, deed: Deed, house: Int) {
  match deed {
    :book => {
      tab.press_in(css("#letter-{house}-0"), "enter")
      tab.press_in(css(".house.tint-{(house + 2) % 3} .gap:nth-child(1 of .gap)"), "enter")
    }
    :clear => if tab.is_enabled("Clear") { tab.press_in("Clear", "enter") }
    :undo => tab.press("ctrl+z")
    :hint => tab.press("h")
    :forget => if tab.is_visible("Forget hints") { tab.press_in("Forget hints", "enter") }
    :reload => tab.reload()
    :spoil | :spoil_and_reload => {
      store_save(tab, "spoiled", is_heard: house > 0)
      if deed == :spoil_and_reload { tab.reload() }
    }
  }
}

// A town's vans and its dreams come and go separately.
fn parts(tab: BrowserTab) -> List<List<Text>> {
  [if tab.count(css(".van")) == 0 { [] } else { windows(tab) }, dreams(tab)]
}

test "however often the save is spoiled, a tab loses only what a player changes, and hears each change" {
  set_time_limit(120s)
  var rng = random.new(each(0..8))
  towns = ["hamlet-1", "hamlet-1", "hamlet-1", "hamlet-2"]
  open_blank_tab().store(:local, "sound", "false")
  tabs = towns.map(town => open_tab("/?town={town}"))
  var before = tabs.map(parts)
  for _ in 0..60 {
    (actor, deed) = (rng.below(tabs.size), Deed.all[rng.below(Deed.all.size)])
    carry_out(tabs[actor], deed, rng.below(3))
    after = tabs.map(parts)
    is_reload = deed is :reload | :spoil_and_reload
    for other in 0..tabs.size {
      if other == actor and is_reload { continue }
      for part, changers in [[Deed.book, :clear, :undo].list(), [Deed.hint, :forget].list()] {
        is_changed = changers.has(deed) and after[actor][part] != before[actor][part]
        if is_changed and towns[other] == towns[actor] {
          expect after[other][part] == after[actor][part]
        } else if not before[other][part].is_empty() {
          expect after[other][part] == before[other][part]
        }
      }
    }

    before = after
  }
}
