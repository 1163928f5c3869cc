// Saved games for the page's tests. They aren't written by Journal, so that they stay in the forms
// that players' browsers hold, however that changes.
import json { Json }
import test_tabs { BrowserTab, open_blank_tab }
import ./helpers { van }
import ./journal { Journal }
import ./places { Scale }
import ./plan { Van }

// A field that's none is left out, as it is in a save from before that field.
pub data SavedTown is Json {
  vans: List<Van>? = none,
  dreamers: List<Int>? = none,
  dream_vans: List<Van>? = none,
  award: Text? = none,
}

data Save is Json { entries: Map<Text, SavedTown>, last_visited: Text? }

pub fn save_of(towns: [(Text, SavedTown)], last_visited: Text? = none) -> Text {
  json.encode(Save { entries: Map.of(towns, town => town), last_visited })
}

// Adds a town, and leaves the rest of the text as it is.
pub fn with_town(save: Str, code: Str, town: SavedTown) -> Text {
  save.replace(`"entries":{`, `"entries":{` + "{json.quote(code)}:{json.encode(town)},")
}

// A save can't be read if it has a negative number.
pub fn with_negative(save: Str, field: Str, number: Int) -> Text {
  name = json.quote(field)
  save.replace("{name}:{number}", "{name}:-1")
}

// The hamlet's plan wins by one loop, and the village's by two.
pub fn two_winning_plans() -> Text {
  hamlet = [van(0, 0, 1, 3), van(1, 0, 2, 0), van(2, 0, 0, 0)].list()
  village =
    [van(4, 0, 3, 4), van(3, 1, 4, 2), van(1, 0, 0, 2), van(0, 2, 2, 3), van(2, 0, 1, 3)].list()
  save_of(
    [
      ("hamlet-1", SavedTown { vans: hamlet, dreamers: [], award: "nothing" }),
      ("village-1", SavedTown { vans: village, dreamers: [], award: "nothing" }),
    ],
    last_visited: "hamlet-1",
  )
}

pub const every_city_house: List<Int> = [0, 1, 2, 3, 4, 5, 6, 7, 8, 9, 10]

// The tab takes this for another tab's save. With none, the save is erased.
pub fn store_save(tab: BrowserTab, save: Str?, is_heard: Bool = true) {
  tab.store(:local, "journal", save, is_heard: is_heard)
}

pub fn open_with_save(save: Str, address: Str = "/") -> BrowserTab {
  tab = open_blank_tab()
  store_save(tab, save)
  tab.visit(address)
  tab
}

// These three read what's saved, and not what any tab has in mind.
pub fn stored_save(tab: BrowserTab) -> Text {
  tab.stored(:local, "journal") else panic("no journal is saved")
}

pub fn saved_journal(tab: BrowserTab) -> Journal {
  json.try_decode<Journal>(stored_save(tab)) else panic("the journal can't be read")
}

pub fn awards(tab: BrowserTab) -> List<Text> {
  kept = saved_journal(tab)
  lit = Scale.all.flat_map(scale => scale.places()).filter(it => kept.is_lit(it))
  lit.map(it => "{it.code()} {kept.entry(it).award.name}")
}

test "these saves are in the very form that players' browsers hold" {
  expect two_winning_plans()
    == `{"entries":{`
      + `"hamlet-1":{"vans":[{"from":0,"leaver":0,"to":1,"gap":3},{"from":1,"leaver":0,"to":2,"gap":0},`
      + `{"from":2,"leaver":0,"to":0,"gap":0}],"dreamers":[],"award":"nothing"},`
      + `"village-1":{"vans":[{"from":4,"leaver":0,"to":3,"gap":4},{"from":3,"leaver":1,"to":4,"gap":2},`
      + `{"from":1,"leaver":0,"to":0,"gap":2},{"from":0,"leaver":2,"to":2,"gap":3},`
      + `{"from":2,"leaver":0,"to":1,"gap":3}],"dreamers":[],"award":"nothing"}},`
      + `"last_visited":"hamlet-1"}`
}
