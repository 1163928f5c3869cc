// What the browser remembers about each town.
import json { Json }
import ./convoys { is_grand_loop, is_one_loop }
import ./nightfall { wins }
import ./places { Place, Scale }
import ./plan { Plan, Van }

// These go from worst to best.
pub type Award = nothing | lights_on | grand_loop
Award is Json

// The dreamers are the houses that hints have been given for.
pub data Entry is Json { vans: List<Van> = [], dreamers: List<Size> = [], award: Award = :nothing }

// Places are saved by their codes.
pub data Journal is Json { entries: Map<Text, Entry> = Map(), last_visited: Text = "" }

pub fn award_for(plan: Plan) -> Award {
  claim (result != :nothing) == wins(plan)
  claim (result == :grand_loop) == (wins(plan) and is_one_loop(plan))

  if not wins(plan) { :nothing } else if is_grand_loop(plan) { :grand_loop } else { :lights_on }
}

pub fn Entry.grant(edit self, award: Award) {
  // Playing a town again never takes an award away.
  claim Int(@award) == max(Int(old @award), Int(award))

  if Int(award) > Int(@award) { @award = award }
}

pub fn Journal.entry(self, place: Place) -> Entry { @entries.get(place.code()) else Entry {} }

pub fn Journal.update(edit self, place: Place, change: fn(edit Entry)) {
  change(edit @entries.get_or_insert(place.code(), Entry {}))
}

pub fn Journal.is_lit(self, place: Place) -> Bool { @entry(place).award != :nothing }

pub fn Journal.first_unlit(self, scale: Scale) -> Place? {
  scale.places().first_where(place => not @is_lit(place))
}
