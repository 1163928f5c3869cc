// A slow model for the search, which lists a small town's wins by trying every van in turn.
import random { Rng }
import ./helpers { van }
import ./nightfall { outlook, wins }
import ./places { Place, Scale }
import ./plan { Plan }

pub fn small_places() -> List<Place> { Scale.hamlet.places()[..10] + Scale.village.places()[..10] }

pub fn every_win(plan: Plan) -> List<Plan> {
  if plan.houses().any(house => outlook(plan, house) is :same_word | :not_a_word) { return [] }

  // Going on from a house that has a newcomer finds a bad word soonest.
  senders = plan.houses().filter(house => plan.van_from(house) is none)
  from = senders.min_by(house => plan.van_to(house) is none) else {
    return if wins(plan) { [plan] } else { [] }
  }

  var found = List<Plan>()
  for to in plan.houses().filter(house => house != from and plan.van_to(house) is none) {
    for leaver in 0..plan.words[from].size {
      for gap in 0..=plan.words[to].size {
        found.append(every_win(plan.with_vans([van(from, leaver, to, gap)])))
      }
    }
  }

  found
}

pub fn keeping(all_wins: [Plan], plan: Plan) -> List<Plan> {
  all_wins.filter(win => plan.vans.all(booked => win.vans.has(booked)))
}

// Some of its vans come from two wins, since vans that are drawn blindly hardly ever can win.
pub fn draw_plan(all_wins: [Plan], edit rng: Rng) -> Plan {
  var plan = Plan(all_wins[0].words)
  vans = all_wins[rng.below(all_wins.size)].vans + all_wins[rng.below(all_wins.size)].vans
  (houses, strays_in_four) = (plan.words.size, rng.below(4))
  for _ in 0..rng.below(3 * houses) {
    stray = van(rng.below(houses), rng.below(4), rng.below(houses), rng.below(5))
    plan.book(if rng.below(4) < strays_in_four { stray } else { vans[rng.below(vans.size)] })
  }

  plan
}
