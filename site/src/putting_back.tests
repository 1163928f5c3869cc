// Putting a letter back in the gap where it shows, by mouse, finger and keyboard.
import test_tabs { BrowserTab, css, open_tab, wait }
import ./playing {
  advice, cancel_the_s, check, is_holding, marks, open_with_silt_and_told, plan_a_win, send,
  send_to_gap, windows,
}

with test_tabs

test "putting a newcomer back where it was isn't a step to undo" {
  tab = open_tab("/")
  send(tab, "P, letter 1 of PAL", "SIN into SPIN")
  send(tab, "P, letter 1 of PAL", "SIN into SPIN")
  tab.click("Undo")
  expect windows(tab) == ["LAD", "PAL", "SIN"] and tab.is_disabled("Undo")
}

type Nudge = mouse | finger | clicks | keyboard

// This picks up the T of TOLD, and puts it back where it shows.
fn nudge_the_t(tab: BrowserTab, nudge: Nudge) {
  (letter, front) =
    ("T, letter 1 of TILT", css(".house[aria-label='SOLD'] .gap:nth-child(1 of .gap)"))
  (box, page) = (tab.bounding_box(letter), tab.bounding_box(css("main")))
  (x, y) = (box.x + box.width / 2.0 - page.x, box.y + box.height / 2.0 - page.y)
  match nudge {
    :mouse => {
      tab.point_at(css("main"), x, y)
      tab.pointer_down()
      tab.point_at(css("main"), x + 8.0, y)
    }
    :finger => {
      tab.finger_down(css("main"), x, y)
      wait(600ms)
      tab.finger_move(css("main"), x + 8.0, y)
    }
    :clicks => {
      tab.click(letter)
      tab.hover(front)
    }
    :keyboard => {
      tab.press_in(letter, "enter")
      tab.focus(front)
    }
  }

  // The preview changes nothing either.
  expect is_holding(tab) and tab.texts(css(".van")) == ["T", "S"]
  match nudge {
    :mouse => tab.pointer_up()
    :finger => tab.finger_up()
    :clicks => tab.click(front)
    :keyboard => tab.press("enter")
  }

  expect not is_holding(tab)
}

test "a letter that's put back where it shows changes neither the answer, nor Undo, nor its place" {
  set_time_limit(120s)
  (nudge, taking_back) = (each(Nudge.all), each("Undo", "Cancel the van from SOLD to TILT, marked"))
  tab = open_with_silt_and_told()
  expect check(tab) == cancel_the_s
  nudge_the_t(tab, nudge)
  expect advice(tab) == cancel_the_s and marks(tab) == "S" and check(tab) == cancel_the_s
  tab.click(taking_back)
  expect windows(tab).has("ILT") and windows(tab).has("TSOLD")
}

test "a letter that goes to the other side of its twin has moved, though the word is the same" {
  set_time_limit(120s)
  tab = open_tab("/?town=hamlet-1")
  plan_a_win(tab)
  expect check(tab) == "This plan wins. Ring the bell!"
  send_to_gap(tab, "L, letter 1 of LAD", "PAL", 1)
  expect windows(tab) == ["SAD", "ALL", "PIN"]
  expect advice(tab) == "Every house has a new word. Ring the bell!"
  tab.click("Undo")
  expect windows(tab) == ["SAD", "ALL", "PIN"]
  tab.click("Undo")
  expect windows(tab) == ["SLAD", "AL", "PIN"]
}
