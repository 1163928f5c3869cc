// The moments that need the most room for the heading, the advice, the buttons or the messages.
import test_tabs { BrowserTab, css, open_blank_tab, wait }
import ./helpers { van }
import ./places { Place }
import ./plan { Van }
import ./saves { SavedTown, every_city_house, save_of, store_save }
import ./town { Town }

pub type Scene =
  | morning
  | longest_hint
  | marks
  | messages
  | dark_night
  | half_lit_night
  | won_city
  | won_borough

pub fn open_scene(scene: Scene, width: Int, height: Int, has_touch_screen: Bool) -> BrowserTab {
  tab = open_before(scene, width, height, has_touch_screen)
  bring_about(tab, scene)
  tab
}

// Opens the scene's town with its plan and its dreams, before anything has been pressed.
pub fn open_before(scene: Scene, width: Int, height: Int, has_touch_screen: Bool) -> BrowserTab {
  place = if scene == :won_borough {
    Place { scale: :borough, number: 42 }
  } else {
    Place { scale: :city, number: 1 }
  }

  solution = Town(place).solution.vans
  vans = match scene {
    :morning | :messages => List<Van>()
    :longest_hint => [van(3, 0, 4, 0)]
    :marks | :dark_night => List.filled_by(11, house => van(house, 0, (house + 1) % 11, 0))
    :half_lit_night => solution.map(booked => Van { ..booked, gap: 0 })
    :won_city | :won_borough => solution
  }

  dreamers: List<Int> = if scene is :longest_hint | :marks { every_city_house } else { [] }
  save = save_of([(place.code(), SavedTown { vans, dreamers })])
  tab = open_blank_tab()
  if has_touch_screen { tab.add_touch_screen() }
  tab.resize(width, height)
  store_save(tab, if scene == :messages { "spoiled" } else { save })

  // Unmute is wider than Mute.
  tab.store(:local, "sound", "false")
  tab.visit("/?town={place.code()}")
  tab
}

pub fn bring_about(tab: BrowserTab, scene: Scene) {
  match scene {
    :morning => {}
    :longest_hint | :marks => tab.click("Hint")
    :messages => pile_up_messages(tab)
    :dark_night | :half_lit_night | :won_city | :won_borough => {
      tab.set_reduced_motion(true)
      tab.click("Ring the bell")
    }
  }
}

// In city-1, this displaces three vans, and then makes the desk as tall as it gets.
fn pile_up_messages(tab: BrowserTab) {
  tab.press("h")
  for house in ["RISE", "TRUST", "RISE", "TRUST"] {
    // The messages may be in front of a letter or a gap, so this goes by the keyboard.
    tab.press_in("{Char(house[0])}, letter 1 of {house}", "enter")
    tab.press_in(css(".house[aria-label='ROGUE'] .gap:nth-last-child(1 of .gap)"), "enter")
  }

  tab.press("c")
  expect tab.is_visible("Cancel marked") and tab.is_visible("Forget hints")
  wait(500ms)
}
