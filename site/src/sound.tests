import test_tabs { open_tab }

test "the choice to mute is remembered" with test_tabs {
  tab = open_tab("/")
  tab.click("Mute")
  tab.reload()
  tab.click("Unmute")
  expect tab.is_visible("Mute")
}

test "Mute reaches every tab" with test_tabs {
  (first, second) = (open_tab("/?town=hamlet-1"), open_tab("/?town=hamlet-2"))
  expect second.is_visible("Mute")
  first.click("Mute")
  expect second.is_visible("Unmute")
}
