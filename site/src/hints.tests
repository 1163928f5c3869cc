import random
import ./advice { in_words }
import ./convoys { is_grand_loop }
import ./dictionary { spelled }
import ./every_win { draw_plan, every_win, keeping, small_places }
import ./helpers { first_unfit_words, plan_of, unfit_words, van }
import ./places { Place, Scale, first_place }
import ./rooms { word_so_far }
import ./visit { Visit }

test "a house that has strayed from the town's own move gets a hint before one that has followed it" {
  // LAD becomes PAD in place of SAD, and PAL becomes ALL.
  plan = plan_of("LAD PAL SIN", [van(1, 0, 0, 0), van(0, 0, 1, 3)])
  town = Town(first_place)
  expect next_dreamer(town, plan, []) == 2
  expect next_dreamer(town, plan, [2]) == 0
  expect next_dreamer(town, plan, [2, 0]) == 1
  expect next_dreamer(town, plan, [2, 0, 1]) is none
}

// A slow model of Hint's preferences, in the order that README.md gives them. Higher is better.
fn rank(win: Plan, town: Town, showing: Dreams) -> (Bool, Int, Int, Bool, Int) {
  words = win.houses().filter_map(house => evening_word(win, house))
  (
    not words.any(word => is_unfit(word)),
    win.houses().count(house => showing.over(house) == words[house]),
    -words.count(word => not everyday_words.has(word)),
    is_grand_loop(win),
    win.houses().count(house => evening_word(town.solution, house) == words[house]),
  )
}

fn is_unfit(word: [Letter]) -> Bool { unfit_words.has(spelled(word)) }

// Gives the win with the most unfit words, if the town can be won with any.
fn most_unfit_win(town: Town) -> Plan? {
  win = try best_win(Plan(town.solution.words), 0, (_, word) => Size(is_unfit(word)))
  if win.houses().any(house => is_unfit(word_so_far(win, house))) { win } else { none }
}

// These are all the hamlets and villages that can be won with a crude word.
fn crude_places() -> List<Place> {
  (Scale.hamlet.places() + Scale.village.places()).filter(
    it => most_unfit_win(Town(it)) is not none
  )
}

test "a hint is from the best of all the wins that keep the plan, and keeps just its dreams" {
  set_time_limit(120s)
  place = each(Set.of(small_places() + crude_places()).keys())
  town = Town(place)
  all_wins = every_win(Plan(town.solution.words))
  var rng = random.new(place.seed())
  for _ in 0..40 {
    plan = draw_plan(all_wins, edit rng)
    showing =
      Dreams(all_wins[rng.below(all_wins.size)], plan.houses().filter(_ => rng.below(2) == 0))
    candidates = keeping(all_wins, plan)
    hint = hint_for(town, plan, showing) else {
      expect candidates.is_empty()
      continue
    }

    win = hint.dreams.win
    expect plan.vans.all(booked => win.vans.has(booked))
    expect rank(win, town, showing) == candidates.map(it => rank(it, town, showing)).max()
    kept = showing.houses.filter(house => showing.over(house) == evening_word(win, house))
    expect hint.ousts_others == showing.houses.any(house => not kept.has(house))
    expect hint.house == next_dreamer(town, plan, kept)
    expect hint.dreams.houses == if hint.house is some(house) { kept + [house] } else { kept }
  }
}

test "dreams from a crude win give way to the best clean one, unless the vans leave none" {
  set_time_limit(120s)
  town = Town(each(crude_places()))
  all_wins = every_win(Plan(town.solution.words))
  crude_wins = all_wins.filter(win => not rank(win, town, Dreams(win, [])).0)
  var rng = random.new(crude_wins.size)
  for _ in 0..20 {
    crude_win = crude_wins[rng.below(crude_wins.size)]
    plan = crude_win.without(crude_win.vans.filter(_ => rng.below(4) > 0))
    showing = Dreams(crude_win, plan.houses().filter(_ => rng.below(4) > 0))
    hint = hint_for(town, plan, showing) else panic("no hint")
    expect rank(hint.dreams.win, town, showing)
      == keeping(all_wins, plan).map(win => rank(win, town, showing)).max()
  }
}

test "with no vans booked, every town's hints are from the move that it was built from" {
  set_time_limit(120s)
  for place in each(Scale.all).places() {
    town = Town(place)
    hint =
      hint_for(town, Plan(town.solution.words), Dreams(town.solution, [])) else panic("no hint")
    expect Dreams(hint.dreams.win, town.solution.houses()).vans_to_save(town) == []
  }
}

test "in any town, no hint spells an unfit word, however near to one the player's vans come" {
  set_time_limit(120s)
  for place in each(Scale.all).places() {
    win = most_unfit_win(Town(place)) else continue
    for booked in win.vans.map(it => [it].list()) + [win.vans] {
      var today = Visit(place, booked), showing = Dreams(copy win, [])
      while today.ask_for_hint(showing) is some(dreams) {
        sentence = in_words(today.answer else panic("a hint has an answer"), today.plan)
        expect unfit_words.filter(word => sentence.contains(" {word}.")) == []
        showing = dreams
      }
    }
  }
}

// This picks a win as Hint would if only those words were crude.
fn win_avoiding(words: [Text], town: Town, plan: Plan, showing: Dreams) -> Plan? {
  cleanest = try best_win(plan, worth_of_a_grand_loop, (van, word) => {
    Size(not words.has(spelled(word))) * worth_of_a_clean_word
      + worth_of_word(word, van.to, town, showing)
  })

  is_spoiled = cleanest.houses().any(house => words.has(spelled(word_so_far(cleanest, house))))
  if is_spoiled { favorite_win(town, plan, showing) } else { cleanest }
}

test "a longer list of crude words changes no hint whose win had none of them, even in a tie" {
  set_time_limit(120s)
  for place in each(Scale.all).places() {
    town = Town(place)
    win = most_unfit_win(town) else continue
    for booked in win.vans {
      (plan, showing) = (Plan(win.words).with_vans([booked]), Dreams(copy win, win.houses()))
      earlier = win_avoiding(first_unfit_words, town, plan, showing) else panic("no win")
      if is_clean(earlier) { expect hint_for(town, plan, showing)?.dreams.win == earlier }
    }
  }
}
