// The town that's being played, and the player's plan for it. Each change is saved at once.
import router
import storage
import extra/undo
import widgets/toasts
import ./hints { dream, next_dreamer }
import ./journal { Journal, award_for }
import ./places { Place, first_place }
import ./plan { Plan, Van }
import ./town { Town }

live slot = storage.slot("journal", Journal {}, on.outside_change: follow_other_tab())

pub live saved = @slot.value

pub var place = linked_place() else Place.from_code(@saved.last_visited) else first_place
pub var history = undo.History<List<Van>>.new()
var vans = @saved.entry(@place).vans

pub live town = Town(@place)

// Saved vans are booked like any others, so a damaged save can't break the rules.
pub live plan = Plan(@town.solution.words).with_vans(@vans)

pub live dreamers = @saved.entry(@place).dreamers
pub live next_hint = next_dreamer(@town, @plan, @dreamers)

pub fn linked_place() -> Place? { Place.from_code(try router.query("town")) }

pub fn open(destination: Place) {
  @slot.change(it => it.last_visited = destination.code())
  if destination == @place { return }
  @place = destination
  load_vans()
}

pub fn book(van: Van) {
  if not @plan.vans.has(van) { change_to(@plan.with_vans([van]).vans) }
}

pub fn cancel(house: Size) {
  var changed = copy @plan
  changed.cancel(house)
  change_to(changed.vans)
}

pub fn clear() { change_to([]) }

pub fn step_back() {
  if @history.undo(edit @vans) { save_vans() }
}

pub fn give_hint() {
  (here, some(house)) = (@place, @next_hint) else return
  @slot.change(it => it.update(here, entry => entry.dreamers.push(house)))
  toasts.show("In one plan that works, {@plan.name_of(house)} becomes {dream(@town, house)}.")
}

pub fn record_award() {
  (here, award) = (@place, award_for(@plan))
  @slot.change(it => it.update(here, entry => entry.grant(award)))
}

fn change_to(take changed: List<Van>) {
  @history.record(@plan.vans)
  @vans = changed
  save_vans()
}

fn save_vans() {
  (here, booked) = (@place, @vans)
  @slot.change(it => it.update(here, entry => entry.vans = booked))
}

fn load_vans() {
  @vans = @saved.entry(@place).vans
  @history.clear()
}

fn follow_other_tab() {
  if @saved.entry(@place).vans != @vans { load_vans() }
}
