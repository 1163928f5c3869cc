// A day in one town: the player's plan for it, the steps that can be undone, the hour, and the
// latest answer to a call for help.
import extra/undo
import ./dictionary { Word }
import ./dreams { Dreams }
import ./hints { hint_for }
import ./nightfall { has_moved_well, is_complete, lights_up, wins }
import ./places { Place }
import ./plan { Plan, Van, after_booking }
import ./search { can_win, is_win_for }
import ./tenants { look_alike, with_letter_put }
import ./town { Town }
import ./verdict { Verdict, is_right_about, verdict_on }

pub type Hour = morning | moving | night

pub type Answer =
  | verdict(Verdict)
  | new_dream(house: Size, word: Word, ousts_others: Bool)
  | no_dream_left

pub type Visit {
  pub readonly place: Place,
  pub readonly town: Town,
  pub readonly plan: Plan,
  pub readonly hour: Hour,
  pub readonly answer: Answer? = none,
  history: undo.History<List<Van>>,
}
  // The plan is always one for this place's own town.
  claim @town == Town(@place) and @plan.words == @town.solution.words
  // The vans never set off until every house sends a letter and takes one in.
  claim @hour == :morning or is_complete(@plan)
  claim every method { @place == old @place }
  // Nothing that the player does changes the plan once the bell has rung.
  claim every method except [follow_saved] {
    if old @hour != :morning { @plan == old @plan }
  }
  // An answer ends when the plan changes or the bell rings, so a verdict is never out of date.
  claim every method { @plan == old @plan or @answer is none }
  claim @hour == :morning or @answer is none
  claim if @answer is some(:verdict(verdict)) { is_right_about(verdict, @plan) }
  // Only these change the hour, and each of them claims how.
  claim every method except [ring_bell, fall_night, return_to_morning, follow_saved] {
    @hour == old @hour
  }

// Saved vans are booked like any others, so a damaged save can't break the rules.
pub fn Visit.new(place: Place, saved: [Van]) -> Visit {
  claim result.place == place and result.hour == :morning
  claim result.plan == Plan(result.plan.words).with_vans(saved)

  town = Town(place)
  plan = Plan(town.solution.words).with_vans(saved)
  Visit { place, town, plan, hour: :morning, history: undo.History<List<Van>>.new() }
}

pub fn Visit.book(edit self, van: Van) {
  spec is_where_it_shows = look_alike((old @plan).with_vans([van]), old @plan)
  claim if old @hour == :morning and not is_where_it_shows {
    @plan.vans == after_booking((old @plan).vans, van, @plan.words)
  } else {
    @plan == old @plan
  }

  // Booking the same van again doesn't even change its turn. The claim above says so only if
  // `look_alike` is right about that, and this one doesn't rely on it.
  claim if (old @plan).vans.has(van) { @plan == old @plan }

  // Nothing changes unless the player can see that a letter has moved.
  claim if look_alike(@plan, old @plan) { identical(self, old self) }

  changed = with_letter_put(@plan, van)
  if changed != @plan { @change_to(changed) }
}

pub fn Visit.cancel(edit self, house: Size) {
  claim if old @hour == :morning {
    @plan.vans == (old @plan).vans.filter(van => van.from != house)
  }

  var changed = copy @plan
  changed.cancel(house)
  @change_to(changed)
}

pub fn Visit.clear(edit self) {
  claim if old @hour == :morning { @plan.vans.is_empty() }

  @change_to(Plan(@plan.words))
}

fn Visit.change_to(edit self, take changed: Plan) {
  proved require changed.words == @plan.words
  claim if old @hour == :morning { @plan == changed }

  if @hour != :morning { return }
  @history.record(@plan.vans)
  if changed != @plan { @answer = none }
  @plan = changed
}

pub fn Visit.can_step_back(self) -> Bool { @history.can_undo() }

pub fn Visit.step_back(edit self) {
  var vans = copy @plan.vans
  if @hour != :morning or not @history.undo(edit vans) { return }
  earlier = Plan(@plan.words).with_vans(vans)
  if earlier != @plan { @answer = none }
  @plan = earlier
}

pub fn Visit.check(edit self) {
  claim identical(self, Visit { ..old self, answer: @answer })
  claim if @hour == :morning { @answer is some(:verdict(_)) }

  if @hour == :morning { @answer = :verdict(verdict_on(@plan)) }
}

// Gives the dreams that should show now, or none if there's no change.
pub fn Visit.ask_for_hint(edit self, showing: Dreams) -> Dreams? {
  claim identical(self, Visit { ..old self, answer: @answer })
  claim if result is some(dreams) { is_win_for(dreams.win, @plan) }
  claim if @hour == :morning { (@answer is some(:verdict(_))) == not can_win(@plan) }
  claim if @answer is some(:new_dream(house, word, _)) {
    result is some(dreams) and dreams.over(house) == word
  }

  if @hour != :morning { return none }
  hint = hint_for(@town, @plan, showing) else {
    @check()
    return none
  }

  house = hint.house else {
    @answer = :no_dream_left
    return none
  }

  word = hint.dreams.over(house) else panic("a hint gives its house a dream")
  @answer = :new_dream(house, word, hint.ousts_others)
  hint.dreams
}

// Hint's sentence goes once the dreams that it speaks of have been forgotten.
pub fn Visit.follow_dreams(edit self, showing: Dreams) {
  claim identical(self, Visit { ..old self, answer: @answer })

  is_stale = match @answer {
    some(:new_dream(house, word, _)) => showing.over(house) != word
    some(:no_dream_left) => @plan.houses().any(house => showing.over(house) is none)
    some(:verdict(_)) | none => false
  }

  if is_stale { @answer = none }
}

pub fn Visit.marked(self) -> List<Van> {
  if @answer is some(:verdict(:cannot_win(marked))) { marked } else { [] }
}

pub fn Visit.cancel_marked(edit self) {
  claim @plan.vans == (old @plan).vans.filter(van => not (old self).marked().has(van))

  // The player is never left stuck by doing what Check said.
  claim if old @answer is some(:verdict(_)) { can_win(@plan) }

  marked = @marked()
  if marked.is_empty() { return }
  @change_to(@plan.without(marked))
}

// Takes up the plan that another tab has saved. If that's a different one, the move is called off.
pub fn Visit.follow_saved(edit self, saved: [Van]) {
  claim @plan == Plan((old @plan).words).with_vans(saved)
  claim if @plan == old @plan { identical(self, old self) } else { @hour == :morning }

  loaded = Plan(@plan.words).with_vans(saved)
  if loaded == @plan { return }
  (@plan, @hour, @answer) = (loaded, :morning, none)

  // Undo would otherwise erase the other tab's work.
  @history.clear()
}

pub fn Visit.can_ring(self) -> Bool { @hour == :morning and is_complete(@plan) }

pub fn Visit.ring_bell(edit self) {
  claim @plan == old @plan
  claim @hour == if old @hour == :morning and is_complete(@plan) { :moving } else { old @hour }

  if @can_ring() { (@hour, @answer) = (:moving, none) }
}

pub fn Visit.fall_night(edit self) {
  claim @plan == old @plan
  claim @hour == if old @hour == :morning { :morning } else { :night }

  if @hour == :moving { @hour = :night }
}

pub fn Visit.return_to_morning(edit self) {
  claim @hour == :morning and @plan == old @plan

  @hour = :morning
}

pub fn Visit.lit_houses(self) -> List<Size> {
  // Lights are on only at night, and then in just the houses that have earned them.
  claim every house: Size {
    result.has(house) == (@hour == :night and has_moved_well(@plan, house))
  }

  @plan.houses().filter(house => @hour == :night and lights_up(@plan, house))
}

pub fn Visit.is_won(self) -> Bool {
  claim result
    == (@hour == :night and every house in 0..@plan.words.size { has_moved_well(@plan, house) })

  @hour == :night and wins(@plan)
}
