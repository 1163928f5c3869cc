import ./helpers { plan_of, van }
import ./places { first_place }

test "a house that has strayed from its dream gets a hint before one that has followed it" {
  // LAD becomes PAD in place of SAD, and PAL becomes ALL.
  plan = plan_of("LAD PAL SIN", [van(1, 0, 0, 0), van(0, 0, 1, 3)])
  town = Town(first_place)
  expect next_dreamer(town, plan, []) == 2
  expect next_dreamer(town, plan, [2]) == 0
  expect next_dreamer(town, plan, [2, 0]) == 1
  expect next_dreamer(town, plan, [2, 0, 1]) is none
}
