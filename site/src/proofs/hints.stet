// Why a win with no crude word outscores any that has one.
part of hints

// This is more than all that one word can score for Hint's other preferences.
const most_for_the_rest = 2 * worth_of_a_dream_kept

spec fn puts_clean_first(worth: fn(Van, [Letter]) -> Size) -> Bool {
  every van: Van {
    every word: List<Letter> {
      if is_crude(word) {
        appraise(worth, van, word) <= most_for_the_rest
      } else {
        worth_of_a_clean_word
          <= appraise(worth, van, word)
          <= worth_of_a_clean_word + most_for_the_rest
      }
    }
  }
}

proof fn has_a_van_for_each_house(win: Plan) {
  require wins(win)

  claim win.vans.size == win.words.size

  pigeonhole_in_range(win.vans, van => van.from, 0, win.words.size)
  pigeonhole(range_list(0, win.words.size), house => house, win.vans.map(van => Int(van.from)))
}

proof fn only_clean_wins_score_in_full(win: Plan, worth: fn(Van, [Letter]) -> Size) {
  require wins(win), win.words.size <= most_houses, puts_clean_first(worth)

  spec in_full = win.words.size * worth_of_a_clean_word
  claim has_no_crude_word(win) == (true_score(win, worth_of_a_grand_loop, worth) >= in_full)

  has_a_van_for_each_house(win)
  words_keep_their_sizes(win)
  prove every van in win.vans { evening_word(win, van.to) == word_by_now(win, van.to) } by {
    prove has_moved_well(win, van.to)
  }

  if has_no_crude_word(win) {
    prove every van in win.vans { not is_crude(word_by_now(win, van.to)) }
    return
  }

  prove any van in win.vans { is_crude(word_by_now(win, van.to)) }
  at = win.vans.find_where(van => is_crude(word_by_now(win, van.to))) else return
  sum_without(win.vans, at, van => Int(appraise(worth, van, word_by_now(win, van.to))))
  sum_bounds(
    win.vans.without(at),
    van => Int(appraise(worth, van, word_by_now(win, van.to))),
    0,
    worth_of_a_clean_word + most_for_the_rest,
  )
}
