test "a place's code reads back" (place: Place) { expect Place.from_code(place.code()) == place }

expect Place.from_code(each("", "city", "city-", "city-0", "city-61", "farm-1", "city-1x")) is none

test "no two places have the same name" {
  names = Scale.all.flat_map(scale => scale.places()).map(place => place.name())
  expect Set.of(names).size == 240
}
