// What the scores in verdict.stet come to.
part of verdict

proof fn scores_only_its_loop(win: Plan) {
  require wins(win)

  claim true_score(win, 1, no_worth) == Int(is_one_loop(win))
}

proof fn shared_vans_count_alike(a: Plan, b: Plan) {
  claim a.vans.count(van => b.vans.has(van)) <= b.vans.count(van => a.vans.has(van))

  pigeonhole(
    a.vans.filter(van => b.vans.has(van)),
    van => van,
    b.vans.filter(van => a.vans.has(van)),
  )
}

spec fn is_worth_of_sparing(worth: Int, van: Van, plan: Plan) -> Bool {
  if plan.vans.has(van) {
    worth_of_a_van <= worth <= worth_of_a_van + worth_of_being_first
  } else {
    worth == 0
  }
}

proof fn scores_by_vans_spared(win: Plan, plan: Plan, worth: fn(Van, [Letter]) -> Size) {
  require wins(win), win.words.size <= most_houses
  require every van: Van {
    every word: List<Letter> { is_worth_of_sparing(appraise(worth, van, word), van, plan) }
  }

  spec spared = spared_by(win, plan)
  claim spared * worth_of_a_van <= true_score(win, 0, worth) < (spared + 1) * worth_of_a_van

  shared_vans_count_alike(win, plan)

  // With so few vans, their order of booking can't add up to the worth of one more.
  pigeonhole_in_range(win.vans, van => van.from, 0, most_houses)
  prove every van in win.vans {
    is_worth_of_sparing(appraise(worth, van, word_by_now(win, van.to)), van, plan)
  }
}
