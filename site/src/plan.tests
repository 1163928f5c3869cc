import ./helpers { plan_of, van }

test "a second van from a house replaces the first" {
  expect plan_of("CAT DOG PIN", [van(0, 0, 1, 0), van(0, 2, 2, 3)]).vans == [van(0, 2, 2, 3)]
}

test "a second van to a house replaces the first" {
  expect plan_of("CAT DOG PIN", [van(0, 0, 1, 0), van(2, 1, 1, 2)]).vans == [van(2, 1, 1, 2)]
}

test "a van can displace two others at once, and leaves the rest" {
  plan = plan_of("CAT DOG PIN", [van(0, 0, 1, 0), van(1, 0, 2, 0), van(2, 0, 0, 0)])
  expect plan.with_vans([van(0, 1, 2, 3)]).vans == [van(2, 0, 0, 0), van(0, 1, 2, 3)]
}

test "a van that isn't possible leaves the plan alone" {
  impossible =
    each(van(0, 0, 0, 2), van(0, 3, 1, 0), van(0, 0, 1, 4), van(3, 0, 1, 0), van(0, 0, 3, 0))
  expect plan_of("CAT DOG PIN", [van(0, 2, 1, 3), impossible]).vans == [van(0, 2, 1, 3)]
}

test "canceling a house's van keeps the one that comes to it" {
  var plan = plan_of("CAT DOG PIN", [van(0, 0, 1, 0), van(1, 0, 2, 0)])
  plan.cancel(1)
  expect plan.van_from(1) is none
  expect plan.van_to(1) == van(0, 0, 1, 0)
}
