// Questions about what the player can see. Each selector may match several elements.
import test_tabs { BoundingBox, BrowserTab, css }

pub fn overlaps(tab: BrowserTab, selector: Str, other: Str) -> Bool {
  others = tab.bounding_boxes(css(other))
  tab.bounding_boxes(css(selector)).any(box => others.any(it => it.overlaps(box)))
}

pub fn is_in_window(box: BoundingBox, width: Int, height: Int) -> Bool {
  box.x >= 0.0
    and box.x + box.width <= F64(width)
    and box.y >= 0.0
    and box.y + box.height <= F64(height)
}

// Whether every match is whole in the window, and clear of everything that matches `covers`.
pub fn is_in_sight(tab: BrowserTab, selector: Str, covers: Str, width: Int, height: Int) -> Bool {
  tab.bounding_boxes(css(selector)).all(box => is_in_window(box, width, height))
    and not overlaps(tab, selector, covers)
}

pub fn expect_messages_in_sight(tab: BrowserTab, count: Int, width: Int, height: Int) {
  expect tab.bounding_boxes(css(".toast")).size == count
  expect not tab.overflows_horizontally(css(".toast"))
  expect is_in_sight(tab, ".toast", "nav, .desk", width, height)
}

pub fn scroll_page(tab: BrowserTab, by: F64) { tab.scroll_by(css(".advice"), 0.0, by) }
