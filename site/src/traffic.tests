import test_tabs { css, open_tab }
import ./playing { send, windows }

with test_tabs

test "a van waits by its house with its letter, and its route ends at the other house" {
  tab = open_tab("/")
  send(tab, "A, letter 2 of PAL", "SIN into SINA")
  expect tab.texts(css(".van.tint-1")) == ["A"]
  expect tab.attribute(css(".van"), "transform") == "translate(742.0 156.0)"
  path = tab.attribute(css(".route.tint-1 .line"), "d") else ""
  expect path.starts_with("M 742.0 156.0") and path.ends_with("L 362.0 376.0")
  expect tab.attribute(css(".arrow"), "transform") == "translate(362.0 376.0)"
  expect tab.texts(css(".tint-1 .leaving")) == ["A"] and tab.texts(css(".newcomer")) == ["A"]
}

test "clicking a van sends its letter home, and leaves the other vans" {
  tab = open_tab("/")
  send(tab, "P, letter 1 of PAL", "SIN into SPIN")
  send(tab, "S, letter 1 of SIN", "LAD into SLAD")
  tab.click("Cancel the van from PAL to SIN")
  expect windows(tab) == ["SLAD", "PAL", "IN"]
  expect tab.texts(css(".van")) == ["S"] and tab.count(css(".route")) == 1
}
