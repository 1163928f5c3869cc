// A hint gives one more house its dream, from a win that keeps all the player's vans.
import ./dictionary { Letter, everyday_words, is_crude }
import ./dreams { Dreams }
import ./nightfall { evening_word, has_moved_well, outlook }
import ./plan { Plan }
import ./search { best_win, can_win, is_win_for }
import ./town { Town }

// The dreams that show after a hint. There's no `house` if each had its dream already.
pub data Hint { dreams: Dreams, house: Size? }

// This is none if the plan can't win.
pub fn hint_for(town: Town, plan: Plan, showing: Dreams) -> Hint? {
  claim (result is not none) == can_win(plan)
  claim if result is some(hint) { is_win_for(hint.dreams.win, plan) }

  // A dream that stays up keeps its word, and the new one is for a house that's left with none.
  claim if result is some(Hint { dreams, house: hinted }) {
    (every house in dreams.houses { house == hinted or showing.over(house) == dreams.over(house) })
      and match hinted {
        some(house) => dreams.houses.has(house) and showing.over(house) != dreams.over(house)
        none => every house in 0..plan.words.size { dreams.houses.has(house) }
      }
  }

  win = try win_to_hint_at(town, plan, showing)
  kept = showing.kept_by(win)
  house = next_dreamer(town, plan, kept) else return Hint { dreams: Dreams(win, kept), house: none }
  prove has_moved_well(win, house)
  prove evening_word(win, house) is not none
  Hint { dreams: Dreams(win, kept + [house]), house }
}

// A win with no crude word comes first. If there's none, it makes no odds how many a win has.
fn win_to_hint_at(town: Town, plan: Plan, showing: Dreams) -> Plan? {
  favorite = try favorite_win(town, plan, showing)
  if is_clean(favorite) { return favorite }
  cleanest = try cleanest_win(town, plan, showing)
  if is_clean(cleanest) { cleanest } else { favorite }
}

fn is_clean(win: Plan) -> Bool {
  not win.houses().any(house => evening_word(win, house) is some(word) and is_crude(word))
}

fn favorite_win(town: Town, plan: Plan, showing: Dreams) -> Plan? {
  best_win(plan, worth_of_a_grand_loop, (van, word) => worth_of_word(word, van.to, town, showing))
}

fn cleanest_win(town: Town, plan: Plan, showing: Dreams) -> Plan? {
  best_win(plan, worth_of_a_grand_loop, (van, word) => {
    Size(not is_crude(word)) * worth_of_a_clean_word + worth_of_word(word, van.to, town, showing)
  })
}

// Each of these outweighs all that a town can score from those below it.
const worth_of_a_clean_word = 100_000_000
const worth_of_a_dream_kept = 1_000_000
const worth_of_an_everyday_word = 10_000
const worth_of_a_grand_loop = 100
const worth_of_the_towns_own_word = 1

fn worth_of_word(word: [Letter], house: Size, town: Town, showing: Dreams) -> Size {
  Size(showing.over(house) == word) * worth_of_a_dream_kept
    + Size(everyday_words.has(word)) * worth_of_an_everyday_word
    + Size(evening_word(town.solution, house) == word) * worth_of_the_towns_own_word
}

// A hint helps most at the house where the player is stuck.
pub fn next_dreamer(town: Town, plan: Plan, shown: [Size]) -> Size? {
  // No hint is given twice, and they run out only once every house has had one.
  claim if result is some(house) { house < plan.words.size and not shown.has(house) }
  claim (result is none) == every house in 0..plan.words.size { shown.has(house) }

  plan.houses().filter(house => not shown.has(house)).min_by(house => match outlook(plan, house) {
    :only_taking | :same_word | :not_a_word => 0
    :only_sending | :unplanned => 1
    :new_word if evening_word(plan, house) != evening_word(town.solution, house) => 2
    :new_word => 3
  })
}
