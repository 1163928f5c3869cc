import test_tabs { css, open_tab, wait }
import ./playing { controls, is_holding, plan_a_win, ring, ring_and_wait, send, windows }
import ./saves { SavedTown, open_with_save, save_of }

with test_tabs

test "a win leads on to a fresh town, and stays in the atlas" {
  tab = open_tab("/")
  plan_a_win(tab)
  ring_and_wait(tab)
  (link, address) =
    each(("On to a village", "/?town=village-1"), ("Another hamlet", "/?town=hamlet-2"))
  tab.click(link)
  expect tab.address() == address and tab.count(css(".van")) == 0 and tab.is_disabled("Undo")

  tab.reload()
  tab.click("Towns")
  tab.click("Hamlet")
  expect tab.texts(css(".tally")) == ["3 houses each. You’ve lit 1 of 60."]
  expect tab.is_visible("1, Vowel End, grand loop") and tab.is_visible("2, Serif Green, not begun")
  tab.click("City")
  expect tab.texts(css(".tally")) == ["11 houses each. You’ve lit 0 of 60."]
}

test "a win leads on only to sizes of town that have one left to light" {
  set_time_limit(120s)
  (villages, other_hamlets) = (Scale.village.places(), Scale.hamlet.places()[1..].list())
  (lit, offered) = each(
    (villages, "Another hamlet, Back to morning"),
    (other_hamlets, "On to a village, Back to morning"),
    (villages + other_hamlets, "Back to morning"),
  )
  save = save_of(lit.map(place => (place.code(), SavedTown { award: "lights_on" })))
  tab = open_with_save(save, address: "/?town=hamlet-1")
  plan_a_win(tab)
  ring_and_wait(tab)
  expect controls(tab).join(", ") == offered
}

test "a night with a dark house earns nothing" {
  tab = open_tab("/")
  plan_a_win(tab)
  send(tab, "P, letter 1 of PAL", "SIN into INP")
  ring_and_wait(tab)
  expect not tab.is_visible("On to a village")
  tab.click("Towns")
  expect tab.is_visible("1, Vowel End, begun")
}

test "leaving while the vans drive doesn't bring night to the next town" {
  tab = open_tab("/")
  plan_a_win(tab)
  ring(tab)
  tab.click("Towns")
  tab.click("2, Serif Green, not begun")
  wait(5s)
  expect windows(tab) == ["MIX", "RUB", "FAT"] and tab.count(css("main.morning")) == 1
}

test "going back to a smaller town leaves the held letter behind" {
  tab = open_tab("/")
  send(tab, "P, letter 1 of PAL", "SIN into SPIN")
  tab.click("Towns")
  tab.click("City")
  tab.click("1, Cipherchester, not begun")
  tab.click("T, letter 5 of QUIET")
  tab.back()
  expect windows(tab) == ["LAD", "AL", "SPIN"] and not is_holding(tab)
}

test "a town that was lit by separate loops is counted, but isn't marked as a grand loop" {
  tab = open_with_save(save_of([("hamlet-3", SavedTown { award: "lights_on" })]))
  tab.click("Towns")
  expect tab.is_visible("3, Comma Nook, lights on")
  expect tab.texts(css(".tally")) == ["3 houses each. You’ve lit 1 of 60."]
}
