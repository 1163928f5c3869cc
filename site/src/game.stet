// The town that's being played, and the player's plan for it. Each change is saved at once.
import router
import storage
import widgets/toasts
import ./hints { dream, next_dreamer }
import ./journal { Journal }
import ./places { Place, first_place }
import ./plan { Plan, Van }
import ./visit { Visit }

live slot = storage.slot("journal", Journal(), on.outside_change: follow_other_tab())

pub live saved = @slot.value

pub var today =
  @saved.resume(linked_place() else Place.from_code(@saved.last_visited) else first_place)

pub live place = @today.place
pub live town = @today.town
pub live plan = @today.plan

pub live dreamers = @saved.entry(@place).dreamers
pub live next_hint = next_dreamer(@town, @plan, @dreamers)

// The plan on the map is the one that a reload would bring back.
tested claim @slot.has_failed or @plan == Plan(@plan.words).with_vans(@saved.entry(@place).vans)

pub fn linked_place() -> Place? { Place.from_code(try router.query("town")) }

pub fn open(destination: Place) {
  @slot.change(it => it.record_arrival(destination))
  if destination != @place { @today = @saved.resume(destination) }
}

pub fn book(van: Van) { change_plan(it => it.book(van)) }

pub fn cancel(house: Size) { change_plan(it => it.cancel(house)) }

pub fn clear() { change_plan(it => it.clear()) }

pub fn step_back() { change_plan(it => it.step_back()) }

pub fn give_hint() {
  catch_up()
  (here, some(house)) = (@place, @next_hint) else return
  @slot.change(it => it.record_hint(here, house))
  announce_hint("In one plan that works, {@plan.name_of(house)} becomes {dream(@town, house)}.")
}

// A toast that has a button goes when its action is stopped, so only the newest hint's shows.
action announce_hint(message: Text) {
  restart if running

  _ = await toasts.show_with_button(message, "OK", duration: 5s)
}

pub fn forget_hints() {
  here = @place
  @slot.change(it => it.forget_hints(here))
}

// This is a task because another tab can forget the hints too.
task withdraw_hint {
  run while @dreamers.is_empty()

  announce_hint.stop()
}

pub fn send_vans() { @today.ring_bell() }

pub fn fall_night() {
  catch_up()
  @today.fall_night()
  tonight = @today
  @slot.change(it => it.record_award(tonight))
}

pub fn return_to_morning() { @today.return_to_morning() }

fn change_plan(make_change: fn(edit Visit)) {
  catch_up()
  make_change(edit @today)
  planned = @today
  @slot.change(it => it.record_plan(planned))
}

// Another tab may have saved something that this one hasn't heard of. So this comes before anything
// that's worked out from `today` or `saved` and then stored.
fn catch_up() { @slot.read_again() }

fn follow_other_tab() { @today.follow_saved(@saved.entry(@place).vans) }
