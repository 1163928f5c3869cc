import ./convoys { is_grand_loop }
import ./dictionary { spelled }
import ./nightfall { evening_word }
import ./places { Scale }

test "every town can be won by a grand loop, with everyday words that all differ" {
  set_time_limit(120s)
  scale = each(Scale.all)
  for place in scale.places() {
    solution = Town(place).solution
    expect wins(solution) and is_grand_loop(solution)
    expect solution.words.map(word => Int(word.size)).sorted() == scale.word_sizes.sorted()

    words = solution.words + solution.houses().filter_map(house => evening_word(solution, house))
    expect words.all(word => everyday_words.has(word))
    expect Set.of(words).size == 2 * scale.word_sizes.size
  }
}

// Links and saved games name only the place. Changing the everyday words would change its town.
test "a place keeps its town" {
  words = Town(Place { scale: :village, number: 1 }).solution.words
  expect words.map(word => spelled(word)) == ["PORE", "SPOT", "SHED", "LIAR", "DAD"]
}

test "a trade is plain only if nobody else changes rooms" {
  changes =
    changes_to("CART", 'S').map(change => (spelled(change.evening), change.is_plain_trade()))
  expect changes == [("CAST", true), ("CAST", true), ("SCAR", false)]
}
