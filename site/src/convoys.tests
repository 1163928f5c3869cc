import ./helpers { plan_of, van }

type House = Int where 0 <= it <= 4

fn linking(trips: [(House, House)]) -> Plan {
  plan_of("CAT DOG PIN HEN MUD", trips.map(((from, to)) => van(from, 0, to, 0)))
}

expect convoys_in(linking([])).is_empty()

test "a chain is listed from its start, and a loop from its first house" {
  found = convoys_in(linking([(2, 0), (1, 3), (0, 2), (4, 1)]))
  chain = Convoy { houses: [4, 1, 3], is_loop: false }
  expect found == [chain, Convoy { houses: [0, 2], is_loop: true }]
  expect found.map(convoy => convoy.van_count()) == [2, 2]
}

test "only one loop through every house is a grand loop" {
  expect is_grand_loop(linking([(0, 1), (1, 2), (2, 3), (3, 4), (4, 0)]))
  expect not is_grand_loop(linking([(0, 1), (1, 2), (2, 3), (3, 4)]))
  expect not is_grand_loop(linking([(0, 1), (1, 0), (2, 3), (3, 4), (4, 2)]))
}

test "the convoys have each van exactly once" (trips: List<(House, House)>) {
  plan = linking(trips)
  var found = List<(Size, Size)>()
  for convoy in convoys_in(plan) {
    for step in 0..convoy.van_count() {
      found.push((convoy.houses[step], convoy.houses[(step + 1) % convoy.houses.size]))
    }
  }

  expect found.sorted() == plan.vans.map(booked => (booked.from, booked.to)).sorted()
}

// Five houses can be put in a ring in 4 × 3 × 2 ways.
test "of all the ways to link five houses, just 24 are grand loops" {
  var grand_loops = 0
  for way in 0..3125 {
    trips = List.filled_by(5, from => (House(from), House(way / Int(5).pow(from) % 5)))
    plan = linking(trips)
    is_listed = convoys_in(plan) is [convoy] and convoy.is_loop and convoy.van_count() == 5
    expect is_grand_loop(plan) == is_listed
    if is_listed { grand_loops += 1 }
  }

  expect grand_loops == 24
}
