import ./dictionary { spelled }
import ./helpers { plan_of, van }
import ./nightfall { evening_word }

type Position = Int where 0 <= it <= 3
type GapNumber = Int where 0 <= it <= 4

test "a house is a letter short or a letter over until it has both its vans" {
  plan = plan_of("CAT DOG", [van(0, 1, 1, 2)])
  expect spelled(word_so_far(plan, 0)) == "CT"
  expect spelled(word_so_far(plan, 1)) == "DOAG"
  expect rooms_in(plan, 0).map(room => room.x) == [-23.0, 23.0]
  expect rooms_in(plan, 1).map(room => room.x) == [-60.0, -20.0, 20.0, 60.0]
}

test "the windows spell the word that's judged" (leaver: Position, gap: GapNumber) {
  plan = plan_of("JUMP FLOW", [van(0, leaver, 1, 0), van(1, 2, 0, gap)])
  expect evening_word(plan, 0) == word_so_far(plan, 0)
}

test "in a house of any size, a newcomer is drawn and judged in the gap that was picked" {
  (house, leaver) = (each(0, 1, 2), each(0..5))
  leaving = plan_of("CAT JUMP BRICK *", [van(house, leaver, 3, 0)])
  stayers = spelled(word_so_far(leaving, house))
  for nth, gap in gaps_in(leaving, house) {
    plan = leaving.with_vans([van(3, 0, house, gap.number)])
    drawn = word_so_far(plan, house)
    expect spelled(drawn) == "{stayers[..nth]}*{stayers[nth..]}"
    if not leaving.vans.is_empty() { expect evening_word(plan, house) == drawn }
  }
}

test "the gaps cover the lot, and there's only one where the leaver was" {
  gaps = gaps_in(plan_of("CAT DOG", [van(0, 1, 1, 2)]), 0)
  expect gaps.map(gap => (gap.number, gap.left, gap.right))
    == [(0, -120.0, -23.0), (2, -23.0, 23.0), (3, 23.0, 120.0)]
}

test "a gap that's taken is marked over the newcomer who would have to leave it" {
  gaps = gaps_in(plan_of("CAT DOG", [van(0, 1, 1, 2)]), 1)
  expect gaps.map(gap => gap.x) == [-80.0, -40.0, 20.0, 80.0]
}
