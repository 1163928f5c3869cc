// What becomes of a tab's work while the browser has no room to save it, and once it has.
import test_tabs { BrowserTab, css, open_blank_tab, open_tab }
import ./helpers { van }
import ./journal { Journal }
import ./playing {
  dreams, plan_a_win, ring_and_return_to_morning, ring_and_wait, send, turn_pal_into_all, windows,
}
import ./saves {
  SavedTown, awards, open_with_save, save_of, saved_journal, store_save, stored_save,
  two_winning_plans, with_town,
}

with test_tabs

test "a town can still be played and won if nothing can be saved" {
  tab = open_tab("/")
  tab.set_storage_full(true)
  plan_a_win(tab)
  ring_and_wait(tab)
  expect tab.count(css(".lit")) == 3
}

test "work that couldn't be saved stays on the map, whatever another tab saves" {
  tab = open_tab("/")
  tab.set_storage_full(true)
  send(tab, "P, letter 1 of PAL", "SIN into SPIN")
  store_save(tab, `{"last_visited":"hamlet-2"}`, is_heard: each(true, false))
  send(tab, "S, letter 1 of SIN", "LAD into SLAD")
  expect windows(tab) == ["SLAD", "AL", "PIN"]
}

fn says_unsaved(tab: BrowserTab) -> Bool {
  tab.screen().contains("Your changes couldn't be saved on this device.")
}

test "once there's room, a tab saves its win beside what another tab has saved" {
  set_time_limit(120s)
  tab = open_tab("/")
  tab.set_storage_full(true)
  send(tab, "P, letter 1 of PAL", "SIN into SPIN")
  expect says_unsaved(tab)
  tab.set_storage_full(false)
  other = open_tab("/?town=hamlet-2")
  other.set_frame_rate(4)
  send(other, "F, letter 1 of FAT", "MIX into MFIX")
  send(tab, "S, letter 1 of SIN", "LAD into SLAD")
  expect not says_unsaved(tab)

  turn_pal_into_all(tab)
  ring_and_wait(tab)
  tab.reload()
  expect windows(tab) == ["SAD", "ALL", "PIN"] and awards(tab) == ["hamlet-1 grand_loop"]
  tab.visit("/?town=hamlet-2")
  expect windows(tab) == ["MFIX", "RUB", "AT"]
}

type Work = a_van | a_hint | forgetting | a_win | a_win_and_away | muting

fn do_work(tab: BrowserTab, work: Work) {
  match work {
    :a_van => tab.click("Cancel the van from LAD to PAL")
    :a_hint => tab.click("Hint")
    :forgetting => tab.click("Forget hints")
    :a_win => ring_and_return_to_morning(tab)
    :a_win_and_away => {
      ring_and_wait(tab)
      tab.click("On to a village")
    }
    :muting => tab.click("Mute")
  }
}

// The other tab saves a plan, a hint and an award in a town of its own.
fn save_elsewhere(tab: BrowserTab, is_heard: Bool) {
  entry = SavedTown { vans: [van(0, 0, 1, 0)], dreamers: [3], award: "lights_on" }
  store_save(tab, with_town(stored_save(tab), "city-9", entry), is_heard: is_heard)
}

// Gives all that's saved after some work, another tab's save and one more change.
fn saved_after(work: Work, was_full: Bool, is_heard: Bool) -> (Journal, Text?) {
  tab = open_blank_tab(browser: if was_full { "full" } else { "roomy" })
  store_save(tab, two_winning_plans())
  tab.visit("/")
  tab.press("h")
  tab.set_storage_full(was_full)
  do_work(tab, work)
  expect says_unsaved(tab) == was_full
  tab.set_storage_full(false)
  save_elsewhere(tab, is_heard)
  tab.press("h")
  expect not says_unsaved(tab)
  kept = (saved_journal(tab), tab.stored(:local, "sound"))
  tab.close()
  kept
}

test "after the next change, it's as if storage had never been full, whatever was done meanwhile" {
  set_time_limit(120s)
  (work, is_heard) = (each(Work.all), each(true, false))
  expect saved_after(work, true, is_heard) == saved_after(work, false, is_heard)
}

test "if two tabs changed one town, it keeps the plan that's saved last, and the better award" {
  set_time_limit(120s)
  (tab, winner) = (open_with_save(two_winning_plans()), each("first", "second"))
  tab.set_storage_full(true)
  if winner == "first" { ring_and_return_to_morning(tab) }
  tab.press_in("Cancel the van from LAD to PAL", "enter")
  tab.set_storage_full(false)
  other = open_tab("/")
  if winner == "second" { ring_and_return_to_morning(other) }
  other.click("Clear")
  expect windows(tab) == ["SLAD", "AL", "PIN"]

  tab.press("h")
  expect windows(other) == ["SLAD", "AL", "PIN"] and not says_unsaved(tab)
  tab.reload()
  expect windows(tab) == ["SLAD", "AL", "PIN"] and awards(tab) == ["hamlet-1 grand_loop"]
}

test "in a town that a tab has left, its unsaved plan gives way to another tab's, but not its award" {
  set_time_limit(120s)
  tab = open_with_save(two_winning_plans())
  tab.set_storage_full(true)
  ring_and_return_to_morning(tab)
  do_work(tab, :a_van)
  tab.click("Towns")
  tab.click("2, Serif Green, not begun")
  tab.set_storage_full(false)
  other = open_tab("/?town=hamlet-1")
  other.click("Clear")
  tab.press("h")
  other.reload()
  expect windows(other) == ["LAD", "PAL", "SIN"] and awards(other) == ["hamlet-1 grand_loop"]
}

test "erasing the journal starts every town afresh, unless that makes room for unsaved work" {
  set_time_limit(120s)
  (tab, was_full) = (open_with_save(two_winning_plans()), each(false, true))
  tab.set_storage_full(was_full)
  ring_and_return_to_morning(tab)
  tab.set_storage_full(false)
  store_save(tab, none)
  tab.press("h")
  tab.reload()
  expect windows(tab) == if was_full { ["SAD", "ALL", "PIN"] } else { ["LAD", "PAL", "SIN"] }
  expect awards(tab).size == if was_full { 1 } else { 0 }
}

test "a tab that couldn't save still hears that another has forgotten the hints" {
  set_time_limit(120s)
  (tab, other) = (open_tab("/"), open_tab("/"))
  tab.click("Hint")
  tab.set_storage_full(true)
  tab.click("Hint")
  tab.set_storage_full(false)
  other.click("Forget hints")
  expect tab.count(css(".dream")) == 0
  tab.click("Hint")
  expect dreams(other) == ["SAD"]
}
