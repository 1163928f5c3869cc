// A hint gives one more house its dream, from a win that keeps all the player's vans.
import ./dictionary { Letter, everyday_words, is_crude }
import ./dreams { Dreams }
import ./nightfall {
  evening_word, has_moved_well, outlook, wins, word_by_now, words_keep_their_sizes,
}
import ./plan { Plan, Van }
import ./search { appraise, best_win, can_win, is_win_for, most_houses, true_score }
import ./town { Town }

part proofs/hints

// The dreams that show after a hint. There's no `house` if each had its dream already. A hint ousts
// the earlier dreams that its win doesn't keep.
pub data Hint { dreams: Dreams, house: Size?, ousts_others: Bool }

spec fn has_no_crude_word(win: Plan) -> Bool {
  every house in 0..win.words.size {
    if evening_word(win, house) is some(word) { not is_crude(word) }
  }
}

spec fn can_win_cleanly(plan: Plan) -> Bool {
  any win: Plan { is_win_for(win, plan) and has_no_crude_word(win) }
}

// This is none if the plan can't win.
pub fn hint_for(town: Town, plan: Plan, showing: Dreams) -> Hint? {
  claim (result is not none) == can_win(plan)
  claim if result is some(hint) { is_win_for(hint.dreams.win, plan) }

  // A dream that stays up keeps its word, and the new one is for a house that's left with none.
  claim if result is some(Hint { dreams, house: hinted, .. }) {
    (every house in dreams.houses { house == hinted or showing.over(house) == dreams.over(house) })
      and match hinted {
        some(house) => dreams.houses.has(house) and showing.over(house) != dreams.over(house)
        none => every house in 0..plan.words.size { dreams.houses.has(house) }
      }
  }

  // A hint never leads to a crude word that the player's own vans haven't made certain.
  claim if can_win_cleanly(plan) { result is some(hint) and has_no_crude_word(hint.dreams.win) }
  claim if can_win_cleanly(plan) and result is some(hint) {
    every house: Size {
      not (hint.dreams.over(house) is some(word) and is_crude(word))
    }
  }

  // The list of crude words changes a hint only where that keeps one out.
  claim if favorite_win(town, plan, showing) is some(favorite) and result is some(hint) {
    hint.dreams.win == favorite
      or (not has_no_crude_word(favorite) and has_no_crude_word(hint.dreams.win))
  }

  win = try win_to_hint_at(town, plan, showing)
  kept = showing.kept_by(win)
  ousts_others = kept != showing.houses
  house = next_dreamer(town, plan, kept)
    else return Hint { dreams: Dreams(win, kept), house: none, ousts_others }

  prove has_moved_well(win, house)
  prove evening_word(win, house) is not none
  Hint { dreams: Dreams(win, kept + [house]), house, ousts_others }
}

// One search won't do. A score that puts clean wins first also prefers fewer crude words to more,
// and where the vans leave no clean win, that would take down dreams for nothing.
fn win_to_hint_at(town: Town, plan: Plan, showing: Dreams) -> Plan? {
  favorite = try favorite_win(town, plan, showing)
  if is_clean(favorite) { return favorite }
  clean = best_clean_win(plan, (van, word) => {
    Size(not is_crude(word)) * worth_of_a_clean_word + worth_of_word(word, van.to, town, showing)
  })

  clean else favorite
}

fn favorite_win(town: Town, plan: Plan, showing: Dreams) -> Plan? {
  best_win(plan, worth_of_a_grand_loop, (van, word) => worth_of_word(word, van.to, town, showing))
}

// This takes `worth` as a parameter so that its proof can name the very closure that's searched by.
fn best_clean_win(plan: Plan, worth: fn(Van, [Letter]) -> Size) -> Plan? {
  proved require puts_clean_first(worth)
  require plan.words.size <= most_houses

  claim if result is some(win) { is_win_for(win, plan) and has_no_crude_word(win) }
  claim (result is not none) == can_win_cleanly(plan)

  best = try best_win(plan, worth_of_a_grand_loop, worth)
  proof only_clean_wins_score_in_full(best, worth)
  prove every other: Plan {
    if is_win_for(other, plan) and has_no_crude_word(other) { has_no_crude_word(best) }
  } by {
    only_clean_wins_score_in_full(other, worth)
  }

  if is_clean(best) { best } else { none }
}

fn is_clean(win: Plan) -> Bool {
  claim result == has_no_crude_word(win)

  not win.houses().any(house => evening_word(win, house) is some(word) and is_crude(word))
}

// Each of these outweighs all that a town can score from those below it.
const worth_of_a_clean_word = 100_000_000
const worth_of_a_dream_kept = 1_000_000
const worth_of_an_everyday_word = 10_000
const worth_of_a_grand_loop = 100
const worth_of_the_towns_own_word = 1

fn worth_of_word(word: [Letter], house: Size, town: Town, showing: Dreams) -> Size {
  Size(showing.over(house) == word) * worth_of_a_dream_kept
    + Size(everyday_words.has(word)) * worth_of_an_everyday_word
    + Size(evening_word(town.solution, house) == word) * worth_of_the_towns_own_word
}

// A hint helps most at the house where the player is stuck.
pub fn next_dreamer(town: Town, plan: Plan, shown: [Size]) -> Size? {
  // No hint is given twice, and they run out only once every house has had one.
  claim if result is some(house) { house < plan.words.size and not shown.has(house) }
  claim (result is none) == every house in 0..plan.words.size { shown.has(house) }

  plan.houses().filter(house => not shown.has(house)).min_by(house => match outlook(plan, house) {
    :only_taking | :same_word | :not_a_word => 0
    :only_sending | :unplanned => 1
    :new_word if evening_word(plan, house) != evening_word(town.solution, house) => 2
    :new_word => 3
  })
}
