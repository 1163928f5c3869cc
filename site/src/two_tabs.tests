// What one tab does when another saves, whether or not it hears of that at once.
import test_tabs { BrowserTab, css, open_blank_tab, open_tab, wait }
import ./helpers { van }
import ./journal { Journal }
import ./playing { is_holding, plan_a_win, ring, ring_and_return_to_morning, send, windows }
import ./saves {
  SavedTown, awards, open_with_save, save_of, saved_journal, store_save, two_winning_plans,
}

with test_tabs

test "a change in another tab calls off the move, and can't be undone from here" {
  tab = open_tab("/")
  plan_a_win(tab)
  other = open_tab("/")
  ring(tab)
  other.click("Cancel the van from LAD to PAL")
  wait(5s)
  expect windows(tab) == ["SLAD", "AL", "PIN"]
  expect tab.count(css("main.morning")) == 1 and tab.is_disabled("Undo")
}

test "another tab's work on a different town disturbs nothing" {
  tab = open_tab("/")
  send(tab, "P, letter 1 of PAL", "SIN into SPIN")
  tab.click("S, letter 1 of SIN")
  send(open_tab("/?town=hamlet-2"), "M, letter 1 of MIX", "RUB into RUBM")
  expect windows(tab) == ["LAD", "AL", "SPIN"] and is_holding(tab) and tab.is_enabled("Undo")
}

test "two tabs whose vans drive at once each earn their own town's award, at nightfall" {
  (hamlet, village) = (open_with_save(two_winning_plans()), open_tab("/?town=village-1"))
  village.set_frame_rate(4)
  ring(hamlet)
  ring(village)
  wait(2s)
  expect awards(hamlet).is_empty()
  wait(3s)
  expect windows(village) == ["POSE", "POST", "HERD", "LARD", "AID"]
  expect hamlet.count(css(".lit")) == 3 and village.count(css(".lit")) == 5
  expect awards(hamlet) == ["hamlet-1 grand_loop", "village-1 lights_on"]
}

test "a plan that another tab spoils goes dark, and keeps only an award that it had already won" {
  (tab, other) = (open_with_save(two_winning_plans()), open_tab("/"))
  other.set_frame_rate(4)
  (delay, awards_won) = each((2s, 0), (5s, 1))
  ring(tab)
  wait(delay)
  other.click("Cancel the van from LAD to PAL")
  wait(5s)
  expect windows(tab) == ["SLAD", "AL", "PIN"] and tab.count(css(".lit")) == 0
  expect awards(tab).size == awards_won
}

// In the other tab, the P of PAL has been sent to SIN, and LAD has had its hint.
fn other_tabs_work() -> Text {
  entry = SavedTown { vans: [van(1, 0, 2, 1)], dreamers: [0] }
  save_of([("hamlet-1", entry)], last_visited: "hamlet-1")
}

test "a van that's booked before another tab's save is heard joins that tab's van" {
  tab = open_tab("/")
  store_save(tab, other_tabs_work(), is_heard: false)
  send(tab, "S, letter 1 of SIN", "LAD into SLAD")
  expect windows(tab) == ["SLAD", "AL", "PIN"]
  tab.reload()
  expect windows(tab) == ["SLAD", "AL", "PIN"]
}

test "a save that crossed with this tab's win doesn't take the award away" {
  set_time_limit(120s)
  tab = open_with_save(two_winning_plans())
  ring_and_return_to_morning(tab)
  store_save(tab, other_tabs_work(), is_heard: each(true, false))
  tab.press("h")
  expect windows(tab) == ["LAD", "AL", "SPIN"] and awards(tab) == ["hamlet-1 grand_loop"]
}

type Deed = book_a_van | cancel_a_van | clear_all | undo | hint | forget | nightfall | next_town

// Gives what the windows spell and what's saved, once the deed has followed another tab's save.
fn outcome_of(deed: Deed, is_heard: Bool) -> (List<Text>, Journal) {
  tab = open_blank_tab(browser: if is_heard { "heard" } else { "missed" })
  store_save(tab, two_winning_plans())
  tab.visit("/")
  if deed == :forget { tab.click("Hint") }
  if deed == :nightfall { ring(tab) }
  store_save(tab, other_tabs_work(), is_heard: is_heard)
  match deed {
    :book_a_van => {
      tab.click("I, letter 2 of SIN")
      tab.click(css(".house.tint-0 .gap:nth-last-child(1 of .gap)"))
    }
    :cancel_a_van => tab.click("Cancel the van from PAL to SIN")
    :clear_all => tab.click("Clear")
    :undo => tab.press("ctrl+z")
    :hint => tab.click("Hint")
    :forget => tab.click("Forget hints")
    :nightfall => wait(5s)
    :next_town => {
      tab.click("Towns")
      tab.click("2, Serif Green, not begun")
    }
  }

  (windows(tab), saved_journal(tab))
}

// A frozen tab misses saves, and any tab hears of one a moment after it's made.
test "whatever a tab does after another has saved, it's as if it had heard of that first" {
  set_time_limit(120s)
  deed = each(Deed.all)
  expect outcome_of(deed, false) == outcome_of(deed, true)
}
