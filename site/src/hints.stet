// Which house a hint is for.
import ./nightfall { evening_word, outlook }
import ./plan { Plan }
import ./town { Town }

// A hint helps most at the house where the player is stuck.
pub fn next_dreamer(town: Town, plan: Plan, shown: [Size]) -> Size? {
  // No hint is given twice, and they run out only once every house has had one.
  claim if result is some(house) { house < plan.words.size and not shown.has(house) }
  claim (result is none) == every house in 0..plan.words.size { shown.has(house) }

  plan.houses().filter(house => not shown.has(house)).min_by(house => match outlook(plan, house) {
    :only_taking | :same_word | :not_a_word => 0
    :only_sending | :unplanned => 1
    :new_word if evening_word(plan, house) != evening_word(town.solution, house) => 2
    :new_word => 3
  })
}
