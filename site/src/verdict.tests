import random
import ./every_win { draw_plan, every_win, keeping, small_places }
import ./helpers { plan_of, van }
import ./town { Town }

test "a plan may win, or be able to as a grand loop, or only as several loops" {
  swap = [van(0, 0, 1, 0), van(1, 0, 0, 0)]
  expect verdict_on(plan_of("CAT HOT", swap)) == :wins
  expect verdict_on(plan_of("CAT HOT DOG FIN", [])) == :can_win_grandly
  expect verdict_on(plan_of("CAT HOT DOG FIN", swap)) == :can_win
}

// A slow model of Check, which tries every choice of vans to spare.
fn plain_verdict(plan: Plan, all_wins: [Plan]) -> Verdict {
  finished = keeping(all_wins, plan)
  if not finished.is_empty() {
    if plan.vans.size == plan.words.size { return :wins }
    return if finished.any(is_grand_loop) { :can_win_grandly } else { :can_win }
  }

  // With the earliest van's turn first, these come in the order of preference.
  var choices: List<List<Van>> = [[]]
  for booked in plan.vans {
    choices = choices.flat_map(spared => [spared + [booked], spared])
  }

  choices.retain(spared => not keeping(all_wins, Plan(plan.words).with_vans(spared)).is_empty())
  most = choices.map(spared => spared.size).max()
  best = choices.first_where(spared => spared.size == most) else panic("no choice can win")
  :cannot_win(plan.vans.filter(booked => not best.has(booked)))
}

test "the verdict and its marks agree with a list of all the wins" {
  set_time_limit(120s)
  place = each(small_places())
  all_wins = every_win(Plan(Town(place).solution.words))
  var rng = random.new(place.seed())
  plans = List.filled_by(100, _ => draw_plan(all_wins, edit rng))
  for plan in plans { expect verdict_on(plan) == plain_verdict(plan, all_wins) }
  expect plans.any(plan => verdict_on(plan) is :cannot_win([_, _, ..]))
}
