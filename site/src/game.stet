// The town that's being played, and the player's plan for it.
import ./places { first_place }
import ./plan { Plan, Van }
import ./town { Town }

pub var place = first_place
var vans: List<Van> = []

pub live town = Town(@place)
pub live plan = Plan(@town.solution.words).with_vans(@vans)

pub fn book(van: Van) { @vans = @plan.with_vans([van]).vans }

pub fn cancel(house: Size) {
  var changed = copy @plan
  changed.cancel(house)
  @vans = changed.vans
}
