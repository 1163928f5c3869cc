import json
import ./dictionary { spelled }
import ./helpers { plan_of, van }
import ./places { first_place }
import ./saves { SavedTown, save_of }

test "separate loops light a town, and one loop does better" {
  swap = [van(0, 0, 1, 0), van(1, 0, 0, 0)]
  expect award_for(plan_of("CAT HOT", swap)) == :grand_loop
  expect award_for(plan_of("CAT HOT DOG FIN", swap)) == :nothing
  expect award_for(plan_of("CAT HOT DOG FIN", swap + [van(2, 0, 3, 0), van(3, 0, 2, 0)]))
    == :lights_on
}

test "the next town is the first that isn't lit, until there are none" {
  var played = Journal {}
  for place in Scale.city.places() {
    expect played.first_unlit(:city) == place
    played.entries[place.code()] = Entry { award: :lights_on }
  }

  expect played.first_unlit(:city) is none
}

test "an award waits for night, stays in its town, and outlasts a worse night" {
  var played = Journal(), today = Visit(first_place, Town(first_place).solution.vans)
  today.ring_bell()
  played.record_award(today)
  expect not played.is_lit(first_place)
  today.fall_night()
  played.record_award(today)
  expect Scale.all.flat_map(scale => scale.places()).filter(place => played.is_lit(place))
    == [first_place]

  // SIN becomes INP.
  today.return_to_morning()
  today.book(van(1, 0, 2, 3))
  today.ring_bell()
  today.fall_night()
  played.record_award(today)
  expect not today.is_won() and played.entry(first_place).award == :grand_loop
}

// The first town was built from SAD, ALL and PIN. These vans make AND, ALL and SIP.
const and_all_sip: List<Van> = [van(2, 2, 0, 2), van(0, 0, 1, 3), van(1, 0, 2, 3)]

fn own_move(dreamers: List<Size>) -> Entry { Entry { dreamers } }

fn other_move(dreamers: List<Size>) -> Entry { Entry { dreamers, dream_vans: and_all_sip } }

fn dreams_in(entry: Entry) -> Text {
  dreams = entry.dreams(Town(first_place))
  dreams.houses.filter_map(house => dreams.over(house)).map(word => spelled(word)).join(" ")
}

test "dreams are from the saved vans if those win, and otherwise from the town's own move" {
  expect dreams_in(other_move([2, 0, 7])) == "SIP AND" and dreams_in(own_move([2, 0])) == "PIN SAD"
  expect dreams_in(Entry { dreamers: [2, 0], dream_vans: and_all_sip[1..] }) == "PIN SAD"
}

test "vans are saved only for dreams that the town's own move doesn't have" {
  var played = Journal()
  today = Visit(first_place, [])
  played.record_dreams(today, other_move([1, 0]).dreams(today.town))
  expect played.entry(first_place) == Entry { ..other_move([1, 0]), knows_plan: false }
  played.record_dreams(today, other_move([1]).dreams(today.town))
  expect played.entry(first_place) == Entry { ..own_move([1]), knows_plan: false }
}

// The rest are for reconciling.stet.

fn merged_hints(base: List<Size>, ours: List<Size>, theirs: List<Size>) -> List<Size> {
  merged_entry(
    "hamlet-1",
    Entry { dreamers: base },
    Entry { dreamers: ours },
    Entry { dreamers: theirs },
    true,
  ).dreamers
}

test "two tabs' hints are joined, without those that either has forgotten" {
  expect merged_hints([0], [0, 1], [0, 2]) == [0, 1, 2]
  expect merged_hints([0], [0, 1], [0, 1]) == [0, 1]
  expect merged_hints([0], [], [0, 2]) == [2]
  expect merged_hints([0], [0, 1], []) == []
  expect merged_hints([0], [0, 1], [2]) == [2]
}

fn merged_words(base: Entry, ours: Entry, theirs: Entry, is_open: Bool) -> Text {
  dreams_in(merged_entry("hamlet-1", base, ours, theirs, is_open))
}

test "where two tabs' dreams clash, this tab's stay in its open town, and give way elsewhere" {
  (base, ours, theirs) = (Entry {}, other_move([0]), own_move([2, 1]))
  expect merged_words(base, ours, theirs, true) == "AND ALL"
  expect merged_words(base, ours, theirs, false) == "PIN ALL"
}

test "dreams from different wins are joined if they fit, and none that was taken down comes back" {
  is_open = each(true, false)
  expect merged_words(Entry {}, own_move([1]), other_move([2, 0]), is_open) == "ALL SIP AND"
  expect merged_words(own_move([0]), Entry {}, other_move([0]), is_open) == "AND"
  expect merged_words(own_move([0]), own_move([0, 2]), other_move([0]), is_open) == "AND"
  expect merged_words(own_move([0]), other_move([0]), own_move([0, 1]), is_open) == "AND ALL"
}

test "an empty town in an older save counts as cleared, and a missing one doesn't" {
  var played = Journal()
  today = Visit(first_place, and_all_sip)
  played.record_plan(today)
  played.record_dreams(today, own_move([1]).dreams(today.town))
  expect restored(Journal(), played) == played
  older = json.decode<Journal>(save_of([("hamlet-1", SavedTown { vans: [], dreamers: [] })]))
  expect restored(older, played) == older
}
