// A hint shows a house's dream, which is its word in the move that the town was built from.
import ./dictionary { spelled }
import ./nightfall { evening_word, outlook }
import ./plan { Plan }
import ./town { Town }

pub fn dream(town: Town, house: Size) -> Text {
  spelled(evening_word(town.solution, house) else panic("a town's solution moves every house"))
}

// A hint helps most at the house where the player is stuck.
pub fn next_dreamer(town: Town, plan: Plan, shown: [Size]) -> Size? {
  plan.houses().filter(house => not shown.has(house)).min_by(house => match outlook(plan, house) {
    :only_taking | :same_word | :not_a_word => 0
    :only_sending | :unplanned => 1
    :new_word if evening_word(plan, house) != evening_word(town.solution, house) => 2
    :new_word => 3
  })
}
