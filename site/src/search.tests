import random
import ./dictionary { spelled }
import ./every_win { draw_plan, every_win, keeping, small_places }
import ./helpers { plan_of, van }
import ./places { Scale }
import ./town { Town }

fn words_of(win: Plan?) -> Text {
  plan = win else return "none"
  plan.houses().filter_map(house => evening_word(plan, house)).map(word => spelled(word)).join(" ")
}

test "a win keeps a van in the very gap that it was booked for" {
  // Either of the first two gaps makes COT of HOT.
  booked = van(0, 0, 1, each(0, 1))
  win = best_win(plan_of("CAT HOT", [booked]), 0, (_, _) => 0)
  expect words_of(win) == "HAT COT" and win.map(it => it.vans.has(booked)) == true
}

test "a plan can't win with a bad word, or with a house that's left out" {
  expect best_win(plan_of("CAT HOT", [van(0, 0, 1, 2)]), 0, (_, _) => 0) is none
  expect best_win(plan_of("CAT HOT DOG", [van(0, 0, 1, 0), van(1, 0, 0, 0)]), 0, (_, _) => 0)
    is none
}

// This gives each van and word a worth that follows no pattern.
fn odd_worth(booked: Van, word: [Letter]) -> Size {
  (booked.from * 7 + booked.leaver * 5 + booked.gap * 3 + word.sum(letter => Size(letter))) % 11
}

test "the search scores as high as the best of all the wins, and finds none only if there's none" {
  set_time_limit(120s)
  place = each(small_places())
  all_wins = every_win(Plan(Town(place).solution.words))
  var rng = random.new(place.seed())
  for _ in 0..40 {
    (plan, loop_worth) = (draw_plan(all_wins, edit rng), rng.below(12))
    best = keeping(all_wins, plan).map(win => score(win, loop_worth, odd_worth)).max()
    found = best_win(plan, loop_worth, odd_worth)
    expect found.map(win => score(win, loop_worth, odd_worth)) == best

    reordered = Plan(plan.words).with_vans(plan.vans.reversed())
    expect best_win(reordered, loop_worth, odd_worth) == found
  }
}

test "in every town, the search finds the very move that the town was built from" {
  set_time_limit(120s)
  for place in each(Scale.all).places() {
    solution = Town(place).solution
    found = best_win(Plan(solution.words), 0, (booked, _) => Size(solution.vans.has(booked)))
    expect found.map(win => finishes(win, solution)) == true
  }
}
