// The town that's being played, and the player's plan for it.
import ./places { first_place }
import ./plan { Plan }
import ./town { Town }

pub var place = first_place
pub live town = Town(@place)
pub live plan = Plan(@town.solution.words)
