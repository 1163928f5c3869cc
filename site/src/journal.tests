import ./helpers { plan_of, van }
import ./places { first_place }

test "separate loops light a town, and one loop does better" {
  swap = [van(0, 0, 1, 0), van(1, 0, 0, 0)]
  expect award_for(plan_of("CAT HOT", swap)) == :grand_loop
  expect award_for(plan_of("CAT HOT DOG FIN", swap)) == :nothing
  expect award_for(plan_of("CAT HOT DOG FIN", swap + [van(2, 0, 3, 0), van(3, 0, 2, 0)]))
    == :lights_on
}

test "the next town is the first that isn't lit, until there are none" {
  var played = Journal {}
  for place in Scale.city.places() {
    expect played.first_unlit(:city) == place
    played.entries[place.code()] = Entry { award: :lights_on }
  }

  expect played.first_unlit(:city) is none
}

test "an award waits for night, stays in its town, and outlasts a worse night" {
  var played = Journal(), today = Visit(first_place, Town(first_place).solution.vans)
  today.ring_bell()
  played.record_award(today)
  expect not played.is_lit(first_place)
  today.fall_night()
  played.record_award(today)
  expect Scale.all.flat_map(scale => scale.places()).filter(place => played.is_lit(place))
    == [first_place]

  // SIN becomes INP.
  today.return_to_morning()
  today.book(van(1, 0, 2, 3))
  today.ring_bell()
  today.fall_night()
  played.record_award(today)
  expect not today.is_won() and played.entry(first_place).award == :grand_loop
}

fn merged_hints(base: List<Size>, ours: List<Size>, theirs: List<Size>) -> List<Size> {
  merged_entry(
    Entry { dreamers: base },
    Entry { dreamers: ours },
    Entry { dreamers: theirs },
    true,
  ).dreamers
}

test "two tabs' hints are joined, without those that either has forgotten" {
  expect merged_hints([0], [0, 1], [0, 2]) == [0, 1, 2]
  expect merged_hints([0], [0, 1], [0, 1]) == [0, 1]
  expect merged_hints([0], [], [0, 2]) == [2]
  expect merged_hints([0], [0, 1], []) == []
  expect merged_hints([0], [0, 1], [2]) == [2]
}
