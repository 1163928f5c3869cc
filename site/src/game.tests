import test_tabs { BrowserTab, css, open_blank_tab, open_tab, wait }
import ./helpers { van }
import ./playing { is_holding, plan_a_win, ring, ring_and_wait, send, turn_pal_into_all, windows }
import ./saves {
  SavedTown, awards, open_with_save, save_of, saved_journal, store_save, stored_save,
  two_winning_plans, with_negative, with_town,
}

with test_tabs

test "a link opens its town, and a bad link opens the town that was visited last" {
  tab = open_tab("/?town=village-1")
  expect tab.texts(css("hgroup")) == ["Riddlewick Village no. 1"]
  tab.visit(each("/", "/?town=village-61"))
  expect tab.address() == "/?town=village-1"
  expect windows(tab) == ["PORE", "SPOT", "SHED", "LIAR", "DAD"]
}

test "each town keeps its own plan, without what was undone" {
  tab = open_tab("/")
  send(tab, "P, letter 1 of PAL", "SIN into SPIN")
  send(tab, "S, letter 1 of SIN", "LAD into SLAD")
  tab.click("Undo")
  tab.visit("/?town=hamlet-2")
  expect windows(tab) == ["MIX", "RUB", "FAT"]
  tab.visit("/?town=hamlet-1")
  expect windows(tab) == ["LAD", "AL", "SPIN"]
}

test "saved vans that break the rules are left out" {
  vans = [van(0, 0, 2, 0), van(1, 0, 2, 1), van(2, 7, 9, 0)].list()
  tab = open_with_save(save_of([("hamlet-1", SavedTown { vans })]))
  expect windows(tab) == ["LAD", "AL", "SPIN"]
}

test "a save that can't be read is set aside whole, and the game starts afresh" {
  whole = save_of([
    ("hamlet-2", SavedTown { award: "grand_loop" }),
    ("hamlet-1", SavedTown { vans: [van(0, 0, 1, 0)] }),
  ])
  damaged = with_negative(whole, "leaver", 0)
  tab = open_with_save(damaged)
  expect windows(tab) == ["LAD", "PAL", "SIN"] and awards(tab).is_empty()
  expect tab.stored(:local, "journal.unread") == damaged
}

test "a change in another tab calls off the move, and can't be undone from here" {
  tab = open_tab("/")
  plan_a_win(tab)
  other = open_tab("/")
  ring(tab)
  other.click("Cancel the van from LAD to PAL")
  wait(5s)
  expect windows(tab) == ["SLAD", "AL", "PIN"]
  expect tab.count(css("main.morning")) == 1 and tab.is_disabled("Undo")
}

test "another tab's work on a different town disturbs nothing" {
  tab = open_tab("/")
  send(tab, "P, letter 1 of PAL", "SIN into SPIN")
  tab.click("S, letter 1 of SIN")
  send(open_tab("/?town=hamlet-2"), "M, letter 1 of MIX", "RUB into RUBM")
  expect windows(tab) == ["LAD", "AL", "SPIN"] and is_holding(tab) and tab.is_enabled("Undo")
}

test "two tabs whose vans drive at once each earn their own town's award, at nightfall" {
  (hamlet, village) = (open_with_save(two_winning_plans()), open_tab("/?town=village-1"))
  village.set_frame_rate(4)
  ring(hamlet)
  ring(village)
  wait(2s)
  expect awards(hamlet).is_empty()
  wait(3s)
  expect windows(village) == ["POSE", "POST", "HERD", "LARD", "AID"]
  expect hamlet.count(css(".lit")) == 3 and village.count(css(".lit")) == 5
  expect awards(hamlet) == ["hamlet-1 grand_loop", "village-1 lights_on"]
}

test "leaving while the vans drive earns nothing, even if the next town's plan would win too" {
  tab = open_with_save(two_winning_plans())
  ring(tab)
  tab.click("Towns")
  tab.click("Village")
  tab.click("1, Riddlewick, begun")
  wait(5s)
  expect awards(tab).is_empty() and tab.count(css(".lit")) == 0
  ring_and_wait(tab)
  expect awards(tab) == ["village-1 lights_on"]
}

test "a plan that another tab spoils goes dark, and keeps only an award that it had already won" {
  (tab, other) = (open_with_save(two_winning_plans()), open_tab("/"))
  other.set_frame_rate(4)
  (delay, awards_won) = each((2s, 0), (5s, 1))
  ring(tab)
  wait(delay)
  other.click("Cancel the van from LAD to PAL")
  wait(5s)
  expect windows(tab) == ["SLAD", "AL", "PIN"] and tab.count(css(".lit")) == 0
  expect awards(tab).size == awards_won
}

test "a town can still be played and won if nothing can be saved" {
  tab = open_tab("/")
  tab.set_storage_full(true)
  plan_a_win(tab)
  ring_and_wait(tab)
  expect tab.count(css(".lit")) == 3
}

// In the other tab, the P of PAL has been sent to SIN, and LAD has had its hint.
fn other_tabs_work() -> Text {
  entry = SavedTown { vans: [van(1, 0, 2, 1)], dreamers: [0] }
  save_of([("hamlet-1", entry)], last_visited: "hamlet-1")
}

test "a van that's booked before another tab's save is heard joins that tab's van" {
  tab = open_tab("/")
  store_save(tab, other_tabs_work(), is_heard: false)
  send(tab, "S, letter 1 of SIN", "LAD into SLAD")
  expect windows(tab) == ["SLAD", "AL", "PIN"]
  tab.reload()
  expect windows(tab) == ["SLAD", "AL", "PIN"]
}

type Deed = book_a_van | cancel_a_van | clear_all | undo | hint | forget | nightfall | next_town

// Gives what the windows spell and what's saved, once the deed has followed another tab's save.
fn outcome_of(deed: Deed, is_heard: Bool) -> (List<Text>, Journal) {
  tab = open_blank_tab(browser: if is_heard { "heard" } else { "missed" })
  store_save(tab, two_winning_plans())
  tab.visit("/")
  if deed == :forget { tab.click("Hint") }
  if deed == :nightfall { ring(tab) }
  store_save(tab, other_tabs_work(), is_heard: is_heard)
  match deed {
    :book_a_van => {
      tab.click("I, letter 2 of SIN")
      tab.click(css(".house.tint-0 .gap:nth-last-child(1 of .gap)"))
    }
    :cancel_a_van => tab.click("Cancel the van from PAL to SIN")
    :clear_all => tab.click("Clear")
    :undo => tab.press("ctrl+z")
    :hint => tab.click("Hint")
    :forget => tab.click("Forget hints")
    :nightfall => wait(5s)
    :next_town => {
      tab.click("Towns")
      tab.click("2, Serif Green, not begun")
    }
  }

  (windows(tab), saved_journal(tab))
}

// A frozen tab misses saves, and any tab hears of one a moment after it's made.
test "whatever a tab does after another has saved, it's as if it had heard of that first" {
  set_time_limit(120s)
  deed = each(Deed.all)
  expect outcome_of(deed, false) == outcome_of(deed, true)
}

test "work that couldn't be saved stays on the map, whatever another tab saves" {
  tab = open_tab("/")
  tab.set_storage_full(true)
  send(tab, "P, letter 1 of PAL", "SIN into SPIN")
  store_save(tab, `{"last_visited":"hamlet-2"}`, is_heard: each(true, false))
  send(tab, "S, letter 1 of SIN", "LAD into SLAD")
  expect windows(tab) == ["SLAD", "AL", "PIN"]
}

fn says_unsaved(tab: BrowserTab) -> Bool {
  tab.screen().contains("Your changes couldn't be saved on this device.")
}

test "once there's room, a tab saves its win beside what another tab has saved" {
  set_time_limit(120s)
  tab = open_tab("/")
  tab.set_storage_full(true)
  send(tab, "P, letter 1 of PAL", "SIN into SPIN")
  expect says_unsaved(tab)
  tab.set_storage_full(false)
  other = open_tab("/?town=hamlet-2")
  other.set_frame_rate(4)
  send(other, "F, letter 1 of FAT", "MIX into MFIX")
  send(tab, "S, letter 1 of SIN", "LAD into SLAD")
  expect not says_unsaved(tab)

  turn_pal_into_all(tab)
  ring_and_wait(tab)
  tab.reload()
  expect windows(tab) == ["SAD", "ALL", "PIN"] and awards(tab) == ["hamlet-1 grand_loop"]
  tab.visit("/?town=hamlet-2")
  expect windows(tab) == ["MFIX", "RUB", "AT"]
}

type Work = a_van | a_hint | forgetting | a_win | a_win_and_away | muting

fn do_work(tab: BrowserTab, work: Work) {
  match work {
    :a_van => tab.click("Cancel the van from LAD to PAL")
    :a_hint => tab.click("Hint")
    :forgetting => tab.click("Forget hints")
    :a_win => {
      ring_and_wait(tab)
      tab.click("Back to morning")
    }
    :a_win_and_away => {
      ring_and_wait(tab)
      tab.click("On to a village")
    }
    :muting => tab.click("Mute")
  }
}

// The other tab saves a plan, a hint and an award in a town of its own.
fn save_elsewhere(tab: BrowserTab, is_heard: Bool) {
  entry = SavedTown { vans: [van(0, 0, 1, 0)], dreamers: [3], award: "lights_on" }
  store_save(tab, with_town(stored_save(tab), "city-9", entry), is_heard: is_heard)
}

// Gives all that's saved after some work, another tab's save and one more change.
fn saved_after(work: Work, was_full: Bool, is_heard: Bool) -> (Journal, Text?) {
  tab = open_blank_tab(browser: if was_full { "full" } else { "roomy" })
  store_save(tab, two_winning_plans())
  tab.visit("/")
  tab.press("h")
  tab.set_storage_full(was_full)
  do_work(tab, work)
  expect says_unsaved(tab) == was_full
  tab.set_storage_full(false)
  save_elsewhere(tab, is_heard)
  tab.press("h")
  expect not says_unsaved(tab)
  kept = (saved_journal(tab), tab.stored(:local, "sound"))
  tab.close()
  kept
}

test "after the next change, it's as if storage had never been full, whatever was done meanwhile" {
  set_time_limit(120s)
  (work, is_heard) = (each(Work.all), each(true, false))
  expect saved_after(work, true, is_heard) == saved_after(work, false, is_heard)
}

test "if two tabs changed one town, it keeps the plan that's saved last, and the better award" {
  set_time_limit(120s)
  (tab, winner) = (open_with_save(two_winning_plans()), each("first", "second"))
  tab.set_storage_full(true)
  if winner == "first" { do_work(tab, :a_win) }
  tab.press_in("Cancel the van from LAD to PAL", "enter")
  tab.set_storage_full(false)
  other = open_tab("/")
  if winner == "second" { do_work(other, :a_win) }
  other.click("Clear")
  expect windows(tab) == ["SLAD", "AL", "PIN"]

  tab.press("h")
  expect windows(other) == ["SLAD", "AL", "PIN"] and not says_unsaved(tab)
  tab.reload()
  expect windows(tab) == ["SLAD", "AL", "PIN"] and awards(tab) == ["hamlet-1 grand_loop"]
}

test "in a town that a tab has left, its unsaved plan gives way to another tab's, but not its award" {
  set_time_limit(120s)
  tab = open_with_save(two_winning_plans())
  tab.set_storage_full(true)
  do_work(tab, :a_win)
  do_work(tab, :a_van)
  tab.click("Towns")
  tab.click("2, Serif Green, not begun")
  tab.set_storage_full(false)
  other = open_tab("/?town=hamlet-1")
  other.click("Clear")
  tab.press("h")
  other.reload()
  expect windows(other) == ["LAD", "PAL", "SIN"] and awards(other) == ["hamlet-1 grand_loop"]
}

test "erasing the journal starts every town afresh, unless that makes room for unsaved work" {
  set_time_limit(120s)
  (tab, was_full) = (open_with_save(two_winning_plans()), each(false, true))
  tab.set_storage_full(was_full)
  do_work(tab, :a_win)
  tab.set_storage_full(false)
  store_save(tab, none)
  tab.press("h")
  tab.reload()
  expect windows(tab) == if was_full { ["SAD", "ALL", "PIN"] } else { ["LAD", "PAL", "SIN"] }
  expect awards(tab).size == if was_full { 1 } else { 0 }
}

test "a save that crossed with this tab's win doesn't take the award away" {
  set_time_limit(120s)
  tab = open_with_save(two_winning_plans())
  do_work(tab, :a_win)
  store_save(tab, other_tabs_work(), is_heard: each(true, false))
  tab.press("h")
  expect windows(tab) == ["LAD", "AL", "SPIN"] and awards(tab) == ["hamlet-1 grand_loop"]
}

test "a tab that couldn't save still hears that another has forgotten the hints" {
  set_time_limit(120s)
  (tab, other) = (open_tab("/"), open_tab("/"))
  tab.click("Hint")
  tab.set_storage_full(true)
  tab.click("Hint")
  tab.set_storage_full(false)
  other.click("Forget hints")
  expect tab.count(css(".dream")) == 0
  tab.click("Hint")
  expect other.texts(css(".dream")) == ["SAD"]
}

const started_afresh = "Your saved towns couldn't be read, so the game has started afresh."

fn van_from_nowhere() -> Text {
  with_negative(save_of([("hamlet-1", SavedTown { vans: [van(0, 0, 1, 0)] })]), "from", 0)
}

test "the player is told of a save that can't be read, on that visit alone" {
  set_time_limit(120s)
  tab = open_with_save(van_from_nowhere())
  expect windows(tab) == ["LAD", "PAL", "SIN"] and tab.is_visible(started_afresh)
  expect tab.stored(:local, "journal.unread") == van_from_nowhere()
  send(tab, "P, letter 1 of PAL", "SIN into SPIN")
  expect tab.is_visible(started_afresh)
  tab.reload()
  expect windows(tab) == ["LAD", "AL", "SPIN"] and not tab.is_visible(started_afresh)
  expect not open_tab("/", browser: "new").is_visible(started_afresh)
}

// The text is there when the page opens, with or without room to set it aside, or it comes later.
type Spoiling = before | before_and_full | heard | missed

test "however a save is spoiled, its text is kept, and the page says so just if it starts afresh" {
  set_time_limit(120s)
  (text, spoiling) = (each(van_from_nowhere(), `{"entries":`, ""), each(Spoiling.all))
  is_late = spoiling is :heard | :missed
  tab = open_blank_tab()
  store_save(tab, if is_late { two_winning_plans() } else { text })
  tab.set_storage_full(spoiling == :before_and_full)
  tab.visit("/")
  if is_late { store_save(tab, text, is_heard: spoiling == :heard) }

  tab.set_storage_full(false)
  tab.press("h")
  wait(1m)
  expect tab.stored(:local, "journal.unread") == text

  // A tab that was already open still has the towns, and saves them again.
  if is_late {
    expect windows(tab) == ["SAD", "ALL", "PIN"] and not tab.is_visible(started_afresh)
    return
  }

  expect windows(tab) == ["LAD", "PAL", "SIN"]
  expect tab.count(css(".toast"), showing: started_afresh) == 1
  tab.click("Dismiss")
  tab.press("h")
  expect not tab.is_visible(started_afresh)
}
