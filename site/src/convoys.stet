// The chains and loops that a plan's vans form.
import ./plan { Plan }

// Each house sends a van to the next. In a loop, the last also sends one to the first.
pub data Convoy { houses: List<Size>, is_loop: Bool }

pub fn Convoy.van_count(self) -> Int {
  if @is_loop { @houses.size } else { @houses.size - 1 }
}

// Lists the chains, and then the loops.
pub fn convoys_in(plan: Plan) -> List<Convoy> {
  senders = plan.houses().filter(house => plan.van_from(house) is not none)
  chain_starts = senders.filter(house => plan.van_to(house) is none)
  var found = chain_starts.map(start => follow(plan, start))
  for house in senders {
    if not found.any(convoy => convoy.houses.has(house)) { found.push(follow(plan, house)) }
  }

  found
}

// No house takes in two vans, so the only house that this can come to twice is `start`.
fn follow(plan: Plan, start: Size) -> Convoy {
  var houses: List<Size> = [start]
  var latest = start
  while plan.van_from(latest) is some(van) {
    if van.to == start { return Convoy { houses, is_loop: true } }
    houses.push(van.to)
    latest = van.to
  }

  Convoy { houses, is_loop: false }
}

// A grand loop passes through every house in the town.
pub fn is_grand_loop(plan: Plan) -> Bool {
  convoys_in(plan).any(convoy => convoy.is_loop and convoy.houses.size == plan.words.size)
}
