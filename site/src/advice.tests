import ./helpers { plan_of, van }

test "a mistake is pointed out before the end of the chain" {
  plan = plan_of("CAT DOG PIN", [van(0, 0, 1, 3), van(1, 0, 2, 0)])
  expect next_step(plan).starts_with("OGC isn’t in the town’s dictionary.")
}

test "a house that gets its own word back is named" {
  plan = plan_of("CAT COG PIN", [van(0, 0, 1, 0), van(1, 0, 2, 0)])
  expect next_step(plan).starts_with("COG would end the day unchanged.")
}

test "what follows a closed loop depends on how many houses are left" {
  swap = [van(0, 0, 1, 0), van(1, 0, 0, 0)]
  expect next_step(plan_of("CAT HOT", swap)).ends_with("Ring the bell!")
  expect next_step(plan_of("CAT HOT PIN", swap)).starts_with("PIN is left out.")
  expect next_step(plan_of("CAT HOT PIN DOG", swap)).starts_with("That loop is closed.")
}

test "a win by separate loops isn't called a grand loop" {
  swaps = [van(0, 0, 2, 0), van(2, 0, 0, 0), van(1, 0, 3, 0), van(3, 0, 1, 0)]
  report = evening_report(plan_of("CAT DOG HOT FIN", swaps))
  expect report == "Every light is on! This town can also be moved in one grand loop."
}
