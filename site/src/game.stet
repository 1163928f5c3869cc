// The town that's being played, and the player's plan for it. Each change is saved at once.
import router
import storage
import widgets/toasts
import ./journal { Journal, merged, restored }
import ./places { Place, first_place }
import ./plan { Plan, Van }
import ./sound
import ./visit { Visit }

// A slot stops hearing other tabs once its save has failed, so one slot only reads and one only
// writes.
live reader = storage.slot("journal", Journal(), on.outside_change: follow_storage())
live writer = storage.slot("journal", Journal())

// What was in storage when this tab last read it, with any towns that a fresh start has left out.
var last_stored = @reader.value

// This tab's own journal, which is that and any work that's still waiting for room.
pub var journal = @reader.value

// This is a var because the first save replaces the text that couldn't be read.
var has_started_afresh = @reader.is_unreadable

pub var today =
  @journal.resume(linked_place() else Place.from_code(@journal.last_visited) else first_place)

pub live place = @today.place
pub live town = @today.town
pub live plan = @today.plan
pub live marked = @today.marked()

pub live dreams = @journal.entry(@place).hints.dreams(@town)

// The plan on the map is the one that a reload would bring back, unless a fresh start has lost it.
tested claim @writer.has_failed
  or @plan == Plan(@plan.words).with_vans(restored(@reader.value, @last_stored).entry(@place).vans)

pub fn linked_place() -> Place? { Place.from_code(try router.query("town")) }

pub fn open(destination: Place) {
  catch_up()
  save(it => it.record_arrival(destination))
  if destination != @place { @today = @journal.resume(destination) }
}

pub fn book(van: Van) { change_plan(it => it.book(van)) }

pub fn cancel(house: Size) { change_plan(it => it.cancel(house)) }

pub fn cancel_marked() { change_plan(it => it.cancel_marked()) }

pub fn clear() { change_plan(it => it.clear()) }

pub fn step_back() { change_plan(it => it.step_back()) }

pub fn check() {
  catch_up()
  @today.check()
}

pub fn give_hint() {
  catch_up()
  showing = copy @dreams
  hinted = @today.ask_for_hint(showing) else return
  save(it => it.record_dreams(@today, hinted))
}

pub fn forget_hints() {
  catch_up()
  save(it => it.forget_hints(@place))
}

// This is a task because another tab can forget the hints too.
task withdraw_hint {
  restart on @dreams

  showing = copy @dreams
  @today.follow_dreams(showing)
}

pub fn send_vans() { @today.ring_bell() }

pub fn fall_night() {
  catch_up()
  @today.fall_night()
  if @today.hour == :night { save(it => it.record_award(@today)) }
}

pub fn return_to_morning() { @today.return_to_morning() }

fn change_plan(make_change: fn(edit Visit)) {
  catch_up()
  make_change(edit @today)
  save(it => it.record_plan(@today))
}

// This writes the whole journal, so a save that works makes up for any that didn't.
fn save(record: fn(edit Journal)) {
  record(edit @journal)
  @writer.set(@journal)
  if @writer.has_failed { return }

  // The reader would otherwise hear of this save only a moment later.
  catch_up()
  sound.save_if_failed()
}

// Another tab may have saved something that this one hasn't heard of. So this comes before anything
// that's worked out from `today` or `journal` and then stored.
fn catch_up() { @reader.read_again() }

fn follow_storage() {
  if @reader.found is some(found) {
    theirs = restored(found, @last_stored)
    @journal = merged(@last_stored, @journal, theirs, @place)
    @last_stored = theirs
  } else {
    // The journal was erased. If a save has failed, that may have been to make room.
    if not @writer.has_failed { @journal = Journal() }
    @last_stored = Journal()
  }

  @today.follow_saved(@journal.entry(@place).vans)
}

task mention_fresh_start {
  run while @has_started_afresh

  message = "Your saved towns couldn't be read, so the game has started afresh."
  toasts.show(message, kind: :warning, duration: 0s)
}
