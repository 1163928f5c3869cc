import test_tabs { css, open_tab }

with test_tabs

test "the first town has three houses, each with its word on the roof and at the windows" {
  tab = open_tab("/")
  expect tab.texts(css(".morning-word")) == ["LAD", "PAL", "SIN"]
  expect tab.texts(css(".room")).join("") == "LADPALSIN"
}
