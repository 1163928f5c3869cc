import ./helpers { plan_of, van }

test "separate loops light a town, and one loop does better" {
  swap = [van(0, 0, 1, 0), van(1, 0, 0, 0)]
  expect award_for(plan_of("CAT HOT", swap)) == :grand_loop
  expect award_for(plan_of("CAT HOT DOG FIN", swap)) == :nothing
  expect award_for(plan_of("CAT HOT DOG FIN", swap + [van(2, 0, 3, 0), van(3, 0, 2, 0)]))
    == :lights_on
}

test "the next town is the first that isn't lit, until there are none" {
  var played = Journal {}
  for place in Scale.city.places() {
    expect played.first_unlit(:city) == place
    played.update(place, entry => entry.grant(:lights_on))
  }

  expect played.first_unlit(:city) is none
}
