// The town that's being played, and the player's plan for it.
import extra/undo
import ./places { first_place }
import ./plan { Plan, Van }
import ./town { Town }

pub var place = first_place
pub var history = undo.History<List<Van>>.new()
var vans: List<Van> = []

pub live town = Town(@place)
pub live plan = Plan(@town.solution.words).with_vans(@vans)

pub fn book(van: Van) {
  if not @plan.vans.has(van) { change_to(@plan.with_vans([van]).vans) }
}

pub fn cancel(house: Size) {
  var changed = copy @plan
  changed.cancel(house)
  change_to(changed.vans)
}

pub fn clear() { change_to([]) }

pub fn step_back() { @history.undo(edit @vans) }

fn change_to(take changed: List<Van>) {
  @history.record(@plan.vans)
  @vans = changed
}
