// The dreams that show over a town's roofs, which are some of the words of one winning plan.
import ./dictionary { Word, is_word }
import ./nightfall { evening_word, has_moved_well, wins }
import ./plan { Plan, Van }
import ./search { best_win }
import ./town { Town }

// The houses are in the order of their hints.
pub type Dreams { pub readonly win: Plan, pub readonly houses: List<Size> }
  claim wins(@win)

pub fn Dreams.new(take win: Plan, houses: [Size]) -> Dreams {
  proved require wins(win)

  claim result.win == win
  claim every house: Size {
    result.houses.has(house) == (houses.has(house) and house < win.words.size)
  }

  Dreams { houses: houses.filter(house => house < win.words.size), win }
}

// Unless the saved vans win, the dreams are from the move that the town was built from.
pub fn Dreams.from_saved(town: Town, houses: [Size], vans: [Van]) -> Dreams {
  claim result.win.words == town.solution.words
  claim if vans.is_empty() and town.solution.words.size > 0 { result.win == town.solution }

  saved = Plan(town.solution.words).with_vans(vans)
  Dreams(if wins(saved) { saved } else { town.solution }, houses)
}

// Most dreams need no vans, which keeps the journal small and quick to save.
pub fn Dreams.vans_to_save(self, town: Town) -> List<Van> {
  if @kept_by(town.solution) == @houses { [] } else { @win.vans }
}

// The dreams that are saved are the ones that come back.
pub proof fn dreams_read_back(dreams: Dreams, town: Town, house: Size) {
  require dreams.win.words == town.solution.words

  claim Dreams.from_saved(town, dreams.houses, dreams.vans_to_save(town)).over(house)
    == dreams.over(house)
}

pub fn Dreams.over(self, house: Size) -> Word? {
  claim (result is not none) == (@houses.has(house) and house < @win.words.size)

  // A dream is never a word that would leave the house dark.
  claim if result is some(word) {
    evening_word(@win, house) == word and is_word(word) and word != @win.words[house]
  }

  prove if house < @win.words.size { has_moved_well(@win, house) }
  if @houses.has(house) { evening_word(@win, house) } else { none }
}

// The houses whose dreams would come true in that plan.
pub fn Dreams.kept_by(self, plan: Plan) -> List<Size> {
  @houses.filter(house => evening_word(plan, house) == evening_word(@win, house))
}

// Gives the dreams that have been added to `earlier`, or none if any of those has been taken down.
pub fn Dreams.since(self, earlier: Dreams) -> Dreams? {
  if not @houses.starts_with(earlier.houses) { return none }
  if earlier.kept_by(@win) != earlier.houses { return none }
  Dreams(@win, @houses[earlier.houses.size..])
}

// Gives a win that keeps all of these dreams, and as many of the others as it then can.
pub fn Dreams.win_with_most_of(self, others: Dreams) -> Plan {
  houses = @win.words.size
  found = best_win(Plan(@win.words), 0, (van, word) => {
    Size(@over(van.to) == word) * (houses + 1) + Size(others.over(van.to) == word)
  })

  found else panic("the dreams' own plan wins")
}
