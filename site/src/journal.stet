// What the browser remembers about each town. For how tabs share that, see reconciling.stet.
import json { Json }
import ./convoys { is_grand_loop, is_one_loop }
import ./dreams { Dreams }
import ./nightfall { wins }
import ./places { Place, Scale }
import ./plan { Plan, Van }
import ./town { Town }
import ./visit { Visit }

part reconciling

// These go from worst to best.
pub type Award = nothing | lights_on | grand_loop
Award is Json

// What's kept for one town. A journal knows its plan, or its hints, once a player has changed them.
// That tells a town that has been cleared from one that's empty because the journal has started
// afresh.
pub data Entry {
  vans: List<Van> = [],
  knows_plan: Bool = false,
  hints: Hints = Hints {},
  award: Award = :nothing,
}

// The dreamers are the houses that have dreams, and the dream vans are the win that those are from.
pub data Hints { dreamers: List<Size> = [], dream_vans: List<Van> = [], are_known: Bool = false }

const blank_entry = Entry {}

fn Hints.of(dreams: Dreams, town: Town) -> Hints {
  Hints { dreamers: dreams.houses, dream_vans: dreams.vans_to_save(town), are_known: true }
}

pub fn Hints.dreams(self, town: Town) -> Dreams { Dreams.from_saved(town, @dreamers, @dream_vans) }

// An entry as it's written in storage. Older saves have neither flag, and a player made whatever
// they hold, even an empty town. So a flag that's missing is true, though a blank entry's is false.
data SavedEntry is Json {
  vans: List<Van> = [],
  dreamers: List<Size> = [],
  dream_vans: List<Van> = [],
  award: Award = :nothing,
  knows_plan: Bool = true,
  knows_hints: Bool = true,
}

Entry is StandIn {
  fn stand_in(self) -> SavedEntry {
    Hints { dreamers, dream_vans, are_known: knows_hints } = @hints
    SavedEntry {
      vans: @vans,
      dreamers,
      dream_vans,
      award: @award,
      knows_plan: @knows_plan,
      knows_hints,
    }
  }

  fn from_stand_in(take saved: SavedEntry) -> Entry? {
    SavedEntry { vans, dreamers, dream_vans, award, knows_plan, knows_hints } = take saved
    Entry { vans, knows_plan, hints: Hints { dreamers, dream_vans, are_known: knows_hints }, award }
  }
}

// Places are saved by their codes.
pub type Journal { entries: Map<Text, Entry> = Map(), pub readonly last_visited: Text = "" }
  // No other method gains an award, or loses one.
  claim every method except [record_award] {
    every place: Place { @entry(place).award == (old self).entry(place).award }
  }

pub Journal is Json

pub fn Journal.new() -> Journal {
  claim every place: Place { result.entry(place) == blank_entry }

  Journal {}
}

pub fn award_for(plan: Plan) -> Award {
  claim (result != :nothing) == wins(plan)
  claim (result == :grand_loop) == (wins(plan) and is_one_loop(plan))

  if not wins(plan) { :nothing } else if is_grand_loop(plan) { :grand_loop } else { :lights_on }
}

fn Entry.grant(edit self, award: Award) {
  // Playing a town again never takes an award away.
  claim Int(@award) == max(Int(old @award), Int(award))

  if Int(award) > Int(@award) { @award = award }
}

pub fn Journal.entry(self, place: Place) -> Entry { @entry_at(place.code()) }

fn Journal.entry_at(self, code: Str) -> Entry { @entries.get(code) else blank_entry }

pub fn Journal.resume(self, place: Place) -> Visit {
  claim result.place == place and result.hour == :morning

  // The plan that was recorded for a place is the one that comes back.
  claim every saved: Plan {
    if saved.words == result.plan.words and saved.vans == @entry(place).vans {
      result.plan == saved
    }
  }

  Visit(place, @entry(place).vans)
}

pub fn Journal.is_lit(self, place: Place) -> Bool { @entry(place).award != :nothing }

pub fn Journal.first_unlit(self, scale: Scale) -> Place? {
  scale.places().first_where(place => not @is_lit(place))
}

pub spec fn agree_elsewhere(a: Journal, b: Journal, here: Place) -> Bool {
  every other: Place { other == here or a.entry(other) == b.entry(other) }
}

pub fn Journal.record_arrival(edit self, place: Place) {
  claim identical(@entries, old @entries)

  @last_visited = place.code()
}

pub fn Journal.record_plan(edit self, today: Visit) {
  spec before = (old self).entry(today.place)
  spec knows_plan = before.knows_plan or today.plan.vans != before.vans
  claim @entry(today.place) == Entry { ..before, vans: today.plan.vans, knows_plan }
  claim agree_elsewhere(self, old self, today.place)

  edit entry = @entries.get_or_insert(today.place.code(), blank_entry)
  if entry.vans != today.plan.vans { (entry.vans, entry.knows_plan) = (today.plan.vans, true) }
}

pub fn Journal.record_dreams(edit self, today: Visit, dreams: Dreams) {
  spec before = (old self).entry(today.place)
  spec hints = Hints {
    dreamers: dreams.houses,
    dream_vans: dreams.vans_to_save(today.town),
    are_known: true,
  }

  claim @entry(today.place) == Entry { ..before, hints }
  claim agree_elsewhere(self, old self, today.place)

  @entries.get_or_insert(today.place.code(), blank_entry).hints = Hints.of(dreams, today.town)
}

pub fn Journal.forget_hints(edit self, place: Place) {
  spec hints = Hints { dreamers: [], dream_vans: [], are_known: true }
  claim @entry(place) == Entry { ..(old self).entry(place), hints }
  claim agree_elsewhere(self, old self, place)

  @entries.get_or_insert(place.code(), blank_entry).hints = Hints { are_known: true }
}

pub fn Journal.record_award(edit self, today: Visit) {
  spec before = (old self).entry(today.place)
  claim if today.hour == :night {
    Int(@entry(today.place).award) == max(Int(before.award), Int(award_for(today.plan)))
  }

  // A win is never left unmarked, and playing again never takes an award away.
  claim if before.award != :nothing or (today.hour == :night and wins(today.plan)) {
    @entry(today.place).award != :nothing
  }

  claim if before.award == :grand_loop { @entry(today.place).award == :grand_loop }

  // An award is recorded only for a plan that has won, at night, and only in its own town.
  claim if @entry(today.place).award != before.award {
    today.hour == :night
      and wins(today.plan)
      and today.plan.words == Town(today.place).solution.words
  }

  claim agree_elsewhere(self, old self, today.place)
  claim @entry(today.place) == Entry { ..before, award: @entry(today.place).award }

  if today.hour != :night { return }
  @entries.get_or_insert(today.place.code(), blank_entry).grant(award_for(today.plan))
}
