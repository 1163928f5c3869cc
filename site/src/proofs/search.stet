// Why the search misses nothing. Any win at all can be followed from stage to stage, and the worth
// that the search gives each of those stages is at least what that win has still to score.
part of search

// Any win, with what each of its vans scores.
spec data Rival { win: Plan, worths: List<Int> }

spec fn holds(houses: Houses, house: Int) -> Bool {
  opaque
  0 <= house < most_houses and ((houses >> house) & 1) == 1
}

spec fn leaves(win: Plan, leaver: Leaver) -> Bool {
  any van in win.vans { van.from == leaver.home and van.leaver == leaver.position }
}

spec fn drives(win: Plan, leaver: Leaver, next: Leaver) -> Bool {
  leaves(win, next) and any van in win.vans { van.from == leaver.home and van.to == next.home }
}

// One of these moves goes where the rival's van does, and is worth as much.
spec fn has_match(moves: [Move], rival: Rival, leaver: Leaver) -> Bool {
  any move in moves {
    drives(rival.win, leaver, move.next) and move.worth >= worth_at(rival, move.next.home)
  }
}

spec fn worth_at(rival: Rival, house: Int) -> Int {
  opaque
  at = rival.win.vans.find_where(van => van.to == house) else return 0
  rival.worths.get(at) else 0
}

spec fn offers_house(search: Search, rival: Rival, house: Int) -> Bool {
  any leaver: Leaver {
    leaver.home == house
      and leaves(rival.win, leaver)
      and house < search.moves.size
      and leaver.position < search.moves[house].size
      and has_match(search.moves[house][leaver.position], rival, leaver)
  }
}

spec fn is_offered(search: Search, rival: Rival) -> Bool {
  opaque
  every house in 0..rival.win.words.size { offers_house(search, rival, house) }
}

// The rival has these houses in loops of their own.
spec fn keeps_within(win: Plan, houses: Houses) -> Bool {
  opaque
  (every house in 0..most_houses {
    if holds(houses, house) { house < win.words.size }
  })
    and every van in win.vans {
      if holds(houses, van.from) { holds(houses, van.to) }
    }
}

// Following the rival's loops comes to this stage.
spec fn passes(win: Plan, stage: Stage) -> Bool {
  opaque
  Stage { waiting, first, last } = stage
  leaves(win, first)
    and leaves(win, last)
    and holds(waiting, first.home)
    and (first.home == 0 or not holds(waiting, 0))
    and (last.home == first.home or not holds(waiting, last.home))
    and (every house in 0..most_houses {
      if holds(waiting, house) { house < win.words.size }
    })
    and every van in win.vans {
      if van.from == last.home or (van.from != first.home and holds(waiting, van.from)) {
        holds(waiting, van.to)
      }
    }
}

spec fn worth_in(rival: Rival, houses: Houses) -> Int {
  opaque
  rival.win.vans.sum(van => if holds(houses, van.to) { worth_at(rival, van.to) } else { 0 })
}

// A grand loop scores as it closes, at house 0.
spec fn still_to_score(search: Search, rival: Rival, waiting: Houses) -> Int {
  for_loop = if holds(waiting, 0) and is_one_loop(rival.win) { Int(search.loop_worth) } else { 0 }
  worth_in(rival, waiting) + for_loop
}

spec fn is_unbeaten(search: Search, stage: Stage, worth: Int?) -> Bool {
  every rival: Rival {
    if is_offered(search, rival) and passes(rival.win, stage) {
      worth is some(best) and best >= still_to_score(search, rival, stage.waiting)
    }
  }
}

spec fn is_sound(search: Search, known: Known) -> Bool {
  every stage: Stage {
    if known.get(stage.number()) is some(worth) { is_unbeaten(search, stage, worth) }
  }
}

spec fn is_without(fewer: Houses, houses: Houses, gone: Int) -> Bool {
  every house: Int {
    holds(fewer, house) == (holds(houses, house) and house != gone)
  }
}

proof fn takes_a_step(rival: Rival, stage: Stage, next: Leaver, waiting: Houses) {
  require passes(rival.win, stage), drives(rival.win, stage.last, next)
  require is_without(waiting, stage.waiting, next.home)

  claim holds(stage.waiting, next.home)
  claim holds(stage.waiting, 0) == (stage.first.home == 0)
  claim worth_in(rival, stage.waiting) == worth_in(rival, waiting) + worth_at(rival, next.home)
  claim if next.home == stage.first.home {
    next == stage.first and keeps_within(rival.win, waiting)
  } else {
    passes(rival.win, Stage { waiting, first: stage.first, last: next })
  }

  if rival.win.vans.find_where(van => van.to == next.home) is some(at) {
    sum_differs_at(
      rival.win.vans,
      at,
      van => if holds(stage.waiting, van.to) { worth_at(rival, van.to) } else { 0 },
      van => if holds(waiting, van.to) { worth_at(rival, van.to) } else { 0 },
    )
  }
}

// A grand loop leaves no houses to make loops of their own.
proof fn one_loop_is_all(win: Plan, waiting: Houses) {
  require is_one_loop(win), keeps_within(win, waiting), waiting != 0

  claim holds(waiting, 0)

  leads_to_first_house(win, first_among(waiting), house => holds(waiting, house))
}

spec fn word_made(van: Van, plan: Plan, next: Leaver) -> [Letter] {
  as_picked(plan.words[van.to], next.position, plan.words[van.from][van.leaver], van.gap)
}

// The van could join the plan, and would make a new word if `next` left.
spec fn is_open(van: Van, plan: Plan, leaver: Leaver, next: Leaver) -> Bool {
  (van.from, van.leaver, van.to) == (Size(leaver.home), Size(leaver.position), Size(next.home))
    and keeps_the_rules(van, plan.words)
    and next.position < plan.words[van.to].size
    and not would_displace(van, plan)
    and is_word(word_made(van, plan, next))
    and word_made(van, plan, next) != plan.words[van.to]
}

spec fn has_best_move(
  moves: [Move],
  plan: Plan,
  leaver: Leaver,
  next: Leaver,
  worth: fn(Van, [Letter]) -> Size,
) -> Bool {
  every van: Van {
    if is_open(van, plan, leaver, next) {
      appraise(worth, van, word_made(van, plan, next)) returns _ and any move in moves {
        move.next == next and move.worth >= appraise(worth, van, word_made(van, plan, next))
      }
    }
  }
}

spec fn lists_every_move(
  moves: [List<List<Move>>],
  plan: Plan,
  worth: fn(Van, [Letter]) -> Size,
) -> Bool {
  moves.size == plan.words.size
    and (every house in 0..moves.size { moves[house].size == plan.words[house].size <= 8 })
    and every leaver: Leaver {
      every next: Leaver {
        if leaver.home < moves.size and leaver.position < moves[leaver.home].size {
          has_best_move(moves[leaver.home][leaver.position], plan, leaver, next, worth)
        }
      }
    }
}

spec fn as_rival(win: Plan, worth: fn(Van, [Letter]) -> Size) -> Rival {
  opaque
  Rival { win, worths: win.vans.map(van => Int(appraise(worth, van, word_by_now(win, van.to)))) }
}

proof fn rival_scores_alike(win: Plan, worth: fn(Van, [Letter]) -> Size, everyone: Houses) {
  require wins(win), every house in 0..win.words.size { holds(everyone, house) }
  require every van in win.vans { appraise(worth, van, word_by_now(win, van.to)) returns _ }

  spec rival = as_rival(win, worth)
  claim rival.win == win
  claim every van in win.vans {
    worth_at(rival, van.to) == appraise(worth, van, word_by_now(win, van.to))
  }

  claim worth_in(rival, everyone)
    == win.vans.sum(van => Int(appraise(worth, van, word_by_now(win, van.to))))

  words_keep_their_sizes(win)
  prove every at, van in win.vans { win.vans.find_where(other => other.to == van.to) == at }
  prove every at, van in win.vans { worth_at(rival, van.to) == rival.worths[at] }
  prove every van in win.vans {
    worth_at(rival, van.to) == appraise(worth, van, word_by_now(win, van.to))
  }

  sum_same(
    win.vans,
    van => if holds(everyone, van.to) { worth_at(rival, van.to) } else { 0 },
    van => Int(appraise(worth, van, word_by_now(win, van.to))),
  )
}

proof fn wins_van_is_open(
  plan: Plan,
  win: Plan,
  van: Van,
  onward: Van,
  leaver: Leaver,
  next: Leaver,
) {
  require is_win_for(win, plan), win.vans.has(van), win.vans.has(onward), onward.from == van.to
  require leaver.home == van.from, leaver.position == van.leaver
  require next.home == onward.from, next.position == onward.leaver

  claim is_open(van, plan, leaver, next) and word_made(van, plan, next) == word_by_now(win, van.to)
}

proof fn house_is_offered(
  search: Search,
  plan: Plan,
  rival: Rival,
  worth: fn(Van, [Letter]) -> Size,
  house: House,
) {
  require lists_every_move(search.moves, plan, worth),
    is_win_for(rival.win, plan),
    house < plan.words.size <= most_houses
  require every van in rival.win.vans {
    worth_at(rival, van.to) == appraise(worth, van, word_by_now(rival.win, van.to))
  }

  claim offers_house(search, rival, house)

  prove has_moved_well(rival.win, house)

  van = rival.win.van_from(house) else return
  prove has_moved_well(rival.win, van.to)
  onward = rival.win.van_from(van.to) else return
  leaver = Leaver { home: house, position: van.leaver }
  next = Leaver { home: onward.from, position: onward.leaver }
  wins_van_is_open(plan, rival.win, van, onward, leaver, next)
  prove has_best_move(search.moves[house][leaver.position], plan, leaver, next, worth)
  prove drives(rival.win, leaver, next) and leaves(rival.win, leaver)
}

proof fn is_a_rival(
  search: Search,
  plan: Plan,
  win: Plan,
  worth: fn(Van, [Letter]) -> Size,
  everyone: Houses,
) {
  require lists_every_move(search.moves, plan, worth),
    is_win_for(win, plan),
    0 < plan.words.size <= most_houses
  require every house: Int { holds(everyone, house) == (0 <= house < plan.words.size) }

  spec rival = as_rival(win, worth)
  claim is_offered(search, rival) and keeps_within(rival.win, everyone)
  claim still_to_score(search, rival, everyone) == true_score(win, search.loop_worth, worth)

  prove every van in win.vans { appraise(worth, van, word_by_now(win, van.to)) returns _ } by {
    prove has_moved_well(win, van.to)
    if win.van_from(van.to) is some(onward) {
      leaver = Leaver { home: van.from, position: van.leaver }
      next = Leaver { home: onward.from, position: onward.leaver }
      wins_van_is_open(plan, win, van, onward, leaver, next)
      prove has_best_move(search.moves[van.from][van.leaver], plan, leaver, next, worth)
    }
  }

  rival_scores_alike(win, worth, everyone)
  prove every house in 0..win.words.size { offers_house(search, rival, house) } by {
    house_is_offered(search, plan, rival, worth, house)
  }
}
