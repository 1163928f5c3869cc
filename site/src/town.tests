import test_tabs { css }
import ./convoys { is_grand_loop }
import ./dictionary { spelled }
import ./dreams { Dreams }
import ./nightfall { evening_word }
import ./places { Scale }
import ./saves { SavedTown, every_city_house, open_with_save, save_of }

test "every town can be won by a grand loop, with everyday words that all differ" {
  set_time_limit(120s)
  scale = each(Scale.all)
  for place in scale.places() {
    solution = Town(place).solution
    expect wins(solution) and is_grand_loop(solution)
    expect solution.words.map(word => Int(word.size)).sorted() == scale.word_sizes.sorted()

    words = solution.words + solution.houses().filter_map(house => evening_word(solution, house))
    expect words.all(word => everyday_words.has(word))
    expect Set.of(words).size == 2 * scale.word_sizes.size
  }
}

// Links and saved games name only the place. Changing the everyday words would change its town.
test "a place keeps its town" {
  words = Town(Place { scale: :village, number: 1 }).solution.words
  expect words.map(word => spelled(word)) == ["PORE", "SPOT", "SHED", "LIAR", "DAD"]
}

// Each line has a place's code and name, and then each house's morning word and its hint. Players
// hold links, plans and hints for these towns, so if one differs, mend the change and not the file.
const published_towns: Str = embed "golden/towns.txt"

test "every place keeps its name, its words and its hints" {
  set_time_limit(120s)
  places = Scale.all.flat_map(scale => scale.places())
  expect places.size == published_towns.lines().size
  for index, line in published_towns.lines() {
    place = places[index]
    town = Town(place)
    houses = town.solution.houses()
    dreams = Dreams.from_saved(town, houses, [])
    moves =
      houses.map(house => "{town.solution.name_of(house)}>{spelled(dreams.over(house) else [])}")
    expect "{place.code()} {place.name()}: {moves.join(" ")}" == line
  }
}

// The test above runs as native code, and this one runs the JavaScript that players get.
test "the page shows the published words and hints, in the last town of each size" with test_tabs {
  line = published_towns.lines()[each(59, 119, 179, 239)]
  code = line.cut(' ').0
  save = save_of([(code, SavedTown { dreamers: every_city_house })])
  tab = open_with_save(save, address: "/?town={code}")

  (words, hints) = (tab.texts(css(".morning-word")), tab.texts(css(".dream")))
  moves = List.filled_by(words.size, house => "{words[house]}>{hints[house]}")
  expect "{code} {tab.texts(css("hgroup h2"))[0]}: {moves.join(" ")}" == line
}

test "a trade is plain only if nobody else changes rooms" {
  changes =
    changes_to("CART", 'S').map(change => (spelled(change.evening), change.is_plain_trade()))
  expect changes == [("CAST", true), ("CAST", true), ("SCAR", false)]
}
