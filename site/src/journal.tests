import json
import ./dictionary { spelled }
import ./helpers { plan_of, van }
import ./places { first_place }
import ./saves { SavedTown, save_of }

test "separate loops light a town, and one loop does better" {
  swap = [van(0, 0, 1, 0), van(1, 0, 0, 0)]
  expect award_for(plan_of("CAT HOT", swap)) == :grand_loop
  expect award_for(plan_of("CAT HOT DOG FIN", swap)) == :nothing
  expect award_for(plan_of("CAT HOT DOG FIN", swap + [van(2, 0, 3, 0), van(3, 0, 2, 0)]))
    == :lights_on
}

test "the next town is the first that isn't lit, until there are none" {
  var played = Journal {}
  for place in Scale.city.places() {
    expect played.first_unlit(:city) == place
    played.entries[place.code()] = Entry { award: :lights_on }
  }

  expect played.first_unlit(:city) is none
}

test "an award waits for night, stays in its town, and outlasts a worse night" {
  var played = Journal(), today = Visit(first_place, Town(first_place).solution.vans)
  today.ring_bell()
  played.record_award(today)
  expect not played.is_lit(first_place)
  today.fall_night()
  played.record_award(today)
  expect Scale.all.flat_map(scale => scale.places()).filter(place => played.is_lit(place))
    == [first_place]

  // SIN becomes INP.
  today.return_to_morning()
  today.book(van(1, 0, 2, 3))
  today.ring_bell()
  today.fall_night()
  played.record_award(today)
  expect not today.is_won() and played.entry(first_place).award == :grand_loop
}

// The first town was built from SAD, ALL and PIN. These vans make AND, ALL and SIP.
const and_all_sip: List<Van> = [van(2, 2, 0, 2), van(0, 0, 1, 3), van(1, 0, 2, 3)]

fn own_move(dreamers: List<Size>) -> Hints { Hints { dreamers, are_known: true } }

fn other_move(dreamers: List<Size>) -> Hints {
  Hints { ..own_move(dreamers), dream_vans: and_all_sip }
}

fn dreams_in(hints: Hints) -> Text {
  dreams = hints.dreams(Town(first_place))
  dreams.houses.filter_map(house => dreams.over(house)).map(word => spelled(word)).join(" ")
}

test "dreams are from the saved vans if those win, and otherwise from the town's own move" {
  expect dreams_in(other_move([2, 0, 7])) == "SIP AND" and dreams_in(own_move([2, 0])) == "PIN SAD"
  expect dreams_in(Hints { dreamers: [2, 0], dream_vans: and_all_sip[1..] }) == "PIN SAD"
}

test "vans are saved only for dreams that the town's own move doesn't have" {
  var played = Journal()
  today = Visit(first_place, [])
  played.record_dreams(today, other_move([1, 0]).dreams(today.town))
  expect played.entry(first_place) == Entry { hints: other_move([1, 0]) }
  played.record_dreams(today, other_move([1]).dreams(today.town))
  expect played.entry(first_place) == Entry { hints: own_move([1]) }
}

test "every field is saved under its old name, and read back" {
  (knows_plan, are_known) = (each(true, false), each(true, false))
  hints = Hints { dreamers: [2], dream_vans: [van(4, 5, 6, 7)], are_known }
  entry = Entry { vans: [van(0, 1, 2, 3)], knows_plan, hints, award: :lights_on }
  played = Journal { entries: Map.of([entry], it => ("city-1", it)), last_visited: "city-2" }
  text = `{"entries":{"city-1":{"vans":[{"from":0,"leaver":1,"to":2,"gap":3}],"dreamers":[2],`
    + `"dream_vans":[{"from":4,"leaver":5,"to":6,"gap":7}],"award":"lights_on",`
    + `"knows_plan":`
    + "{knows_plan}"
    + `,"knows_hints":`
    + "{are_known}"
    + `}},"last_visited":"city-2"}`
  expect json.encode(played) == text and json.decode<Journal>(text) == played
}

// The rest are for reconciling.stet.

fn merged_in_hamlet(base: Hints, ours: Hints, theirs: Hints, is_open: Bool) -> Hints {
  merged_entry(
    "hamlet-1",
    Entry { hints: base },
    Entry { hints: ours },
    Entry { hints: theirs },
    is_open,
  ).hints
}

fn merged_dreamers(base: List<Size>, ours: List<Size>, theirs: List<Size>) -> List<Size> {
  merged_in_hamlet(own_move(base), own_move(ours), own_move(theirs), true).dreamers
}

test "two tabs' hints are joined, without those that either has forgotten" {
  expect merged_dreamers([0], [0, 1], [0, 2]) == [0, 1, 2]
  expect merged_dreamers([0], [0, 1], [0, 1]) == [0, 1]
  expect merged_dreamers([0], [], [0, 2]) == [2]
  expect merged_dreamers([0], [0, 1], []) == []
  expect merged_dreamers([0], [0, 1], [2]) == [2]
}

fn merged_words(base: Hints, ours: Hints, theirs: Hints, is_open: Bool) -> Text {
  dreams_in(merged_in_hamlet(base, ours, theirs, is_open))
}

test "where two tabs' dreams clash, this tab's stay in its open town, and give way elsewhere" {
  (base, ours, theirs) = (own_move([]), other_move([0]), own_move([2, 1]))
  expect merged_words(base, ours, theirs, true) == "AND ALL"
  expect merged_words(base, ours, theirs, false) == "PIN ALL"
}

test "dreams from different wins are joined if they fit, and none that was taken down comes back" {
  is_open = each(true, false)
  expect merged_words(own_move([]), own_move([1]), other_move([2, 0]), is_open) == "ALL SIP AND"
  expect merged_words(own_move([0]), own_move([]), other_move([0]), is_open) == "AND"
  expect merged_words(own_move([0]), own_move([0, 2]), other_move([0]), is_open) == "AND"
  expect merged_words(own_move([0]), other_move([0]), own_move([0, 1]), is_open) == "AND ALL"
}

test "an empty town in an older save counts as cleared, and a missing one doesn't" {
  var played = Journal()
  today = Visit(first_place, and_all_sip)
  played.record_plan(today)
  played.record_dreams(today, own_move([1]).dreams(today.town))
  expect restored(Journal(), played) == played
  older = json.decode<Journal>(save_of([("hamlet-1", SavedTown { vans: [], dreamers: [] })]))
  expect restored(older, played) == older
}
