import ./dictionary { spelled }
import ./helpers { plan_of, van }

fn outlooks(plan: Plan) -> List<Outlook> { plan.houses().map(house => outlook(plan, house)) }

fn evening_words(plan: Plan) -> List<Word> {
  plan.houses().filter_map(house => evening_word(plan, house))
}

test "a loop that makes three new words wins" {
  plan = plan_of("CAT DOG PIN", [van(0, 0, 1, 0), van(1, 0, 2, 0), van(2, 0, 0, 0)])
  expect evening_words(plan).map(word => spelled(word)) == ["PAT", "COG", "DIN"]
  expect wins(plan)
}

test "two separate swaps win too" {
  swaps = [van(0, 0, 2, 0), van(2, 0, 0, 0), van(1, 0, 3, 0), van(3, 0, 1, 0)]
  expect wins(plan_of("CAT DOG HOT FIN", swaps))
}

test "a chain that isn't closed leaves its ends waiting" {
  plan = plan_of("CAT DOG PIN HEN", [van(0, 0, 1, 0), van(1, 0, 2, 0)])
  expect outlooks(plan) == [:only_sending, :new_word, :only_taking, :unplanned]
  expect not is_complete(plan) and not wins(plan)
}

test "a house stays dark if it gets its own word back, or spells nothing" {
  plan = plan_of("CAT COG PIN", [van(1, 0, 0, 0), van(0, 0, 2, 0), van(2, 0, 1, 3)])
  expect outlooks(plan) == [:same_word, :not_a_word, :not_a_word]
  expect is_complete(plan) and not plan.houses().any(house => lights_up(plan, house))
}

test "a house may take in the twin of its leaver, if that makes a different word" {
  expect wins(plan_of("SALT COLD", [van(0, 2, 1, 1), van(1, 2, 0, 1)]))
}

type Small = Int where 0 <= it <= 3

test "no letter is lost or made up on the way" (leavers: [Small; 4], gaps: [Small; 4]) {
  step = each(1, 2, 3)
  vans = List.filled_by(4, from => van(from, leavers[from], (from + step) % 4, gaps[from]))
  plan = plan_of("JUMP BRICK FLOW NESTS", vans)
  expect evening_words(plan).flat_map(word => word).sorted() == "JUMPBRICKFLOWNESTS".bytes.sorted()
}
