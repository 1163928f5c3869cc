// The chains and loops that a plan's vans form.
import ./nightfall { sends }
import ./plan { Plan }

// Each house sends a van to the next. In a loop, the last also sends one to the first.
pub data Convoy { houses: List<Size>, is_loop: Bool }

pub fn Convoy.van_count(self) -> Int {
  if @is_loop { @houses.size } else { @houses.size - 1 }
}

spec fn sends_to(plan: Plan, from: Size, to: Size) -> Bool {
  any van in plan.vans { van.from == from and van.to == to }
}

// These houses all differ, and each sends a van to the next.
spec fn is_trail(plan: Plan, houses: [Size]) -> Bool {
  houses.size > 0
    and houses.all_distinct(house => house)
    and every next in 1..houses.size { sends_to(plan, houses[next - 1], houses[next]) }
}

// The vans lead from the first house through all the others, and back to it.
spec fn is_round_trip(plan: Plan, houses: [Size]) -> Bool {
  is_trail(plan, houses)
    and houses.size == plan.words.size
    and houses[0] == 0
    and sends_to(plan, houses[houses.size - 1], 0)
}

pub spec fn is_one_loop(plan: Plan) -> Bool {
  any houses: List<Size> { is_round_trip(plan, houses) }
}

// Lists the chains, and then the loops.
pub fn convoys_in(plan: Plan) -> List<Convoy> {
  claim every convoy in result {
    is_trail(plan, convoy.houses)
      and convoy.is_loop == sends_to(plan, convoy.houses[convoy.houses.size - 1], convoy.houses[0])
  }

  senders = plan.houses().filter(house => plan.van_from(house) is not none)
  chain_starts = senders.filter(house => plan.van_to(house) is none)
  var found = chain_starts.map(start => follow(plan, start))
  for house in senders {
    if not found.any(convoy => convoy.houses.has(house)) { found.push(follow(plan, house)) }
  }

  found
}

// No house takes in two vans, so the only house that this can come to twice is `start`.
fn follow(plan: Plan, start: Size) -> Convoy {
  claim is_trail(plan, result.houses) and result.houses[0] == start
  claim result.houses.last() is some(last)
    and if result.is_loop { sends_to(plan, last, start) } else { not sends(plan, last) }

  var houses: List<Size> = [start]
  var latest = start
  while plan.van_from(latest) is some(van) {
    invariant is_trail(plan, houses) and houses[0] == start and houses[houses.size - 1] == latest

    if van.to == start { return Convoy { houses, is_loop: true } }
    houses.push(van.to)
    latest = van.to
  }

  Convoy { houses, is_loop: false }
}

// A grand loop passes through every house in the town.
pub fn is_grand_loop(plan: Plan) -> Bool {
  claim result == is_one_loop(plan)

  convoy = follow(plan, 0)
  is_grand = convoy.is_loop and convoy.houses.size == plan.words.size

  // A grand convoy is itself a round trip, and any round trip goes the way that the convoy does.
  prove if is_grand { is_round_trip(plan, convoy.houses) }
  prove every trip: List<Size> {
    if is_round_trip(plan, trip) { is_grand }
  } by {
    shorter = min(trip.size, convoy.houses.size)
    trails_agree(plan, trip, convoy.houses, shorter - 1)
  }

  is_grand
}

// In a grand loop, the vans lead from any house to house 0.
pub proof fn leads_to_first_house(plan: Plan, start: Size, is_reached: fn(Size) -> Bool) {
  require is_one_loop(plan), start < plan.words.size, is_reached(start)
  require every van in plan.vans {
    if is_reached(van.from) { is_reached(van.to) }
  }

  claim is_reached(0)

  prove every trip: List<Size> {
    if is_round_trip(plan, trip) { is_reached(0) }
  } by {
    pigeonhole_in_range(trip, house => house, 0, plan.words.size)
    if trip.find(start) is some(at) { trail_leads_on(plan, trip, at, is_reached) }
  }
}

proof fn trail_leads_on(plan: Plan, trail: [Size], at: Int, is_reached: fn(Size) -> Bool) {
  require is_trail(plan, trail), 0 <= at < trail.size, is_reached(trail[at])
  require every van in plan.vans {
    if is_reached(van.from) { is_reached(van.to) }
  }

  claim is_reached(trail[trail.size - 1])

  if at + 1 < trail.size { trail_leads_on(plan, trail, at + 1, is_reached) }
}

// No house sends two vans, so two trails from the same house can't part.
proof fn trails_agree(plan: Plan, a: [Size], b: [Size], step: Int) {
  require is_trail(plan, a), is_trail(plan, b), a[0] == b[0], 0 <= step < min(a.size, b.size)

  claim a[step] == b[step]

  if step > 0 { trails_agree(plan, a, b, step - 1) }
}
