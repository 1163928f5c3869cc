// Finds the best way to finish a plan. A city can have millions of wins, so this doesn't try each.
// It follows one loop at a time, and remembers the worth of each stage that it comes to.
import ./convoys { is_grand_loop, is_one_loop, leads_to_first_house }
import ./dictionary { Letter, is_word }
import ./household { after_move, as_picked }
import ./nightfall { evening_word, has_moved_well, wins, word_by_now, words_keep_their_sizes }
import ./plan { Plan, Van, keeps_the_rules }

part proofs/search

// This lights every house, and leaves each of the plan's vans just as it's booked.
pub spec fn is_win_for(win: Plan, plan: Plan) -> Bool {
  win.words == plan.words
    and (every house in 0..win.words.size { has_moved_well(win, house) })
    and every van in plan.vans { win.vans.has(van) }
}

pub spec fn can_win(plan: Plan) -> Bool {
  any win: Plan { is_win_for(win, plan) }
}

fn finishes(win: Plan, plan: Plan) -> Bool {
  claim result == is_win_for(win, plan)

  win.words == plan.words and wins(win) and plan.vans.all(van => win.vans.has(van))
}

// A claim can say that a call of this returns, which it can't say of a closure.
pub fn appraise(worth: fn(Van, [Letter]) -> Size, van: Van, word: [Letter]) -> Size {
  worth(van, word)
}

// A win scores the `worth` of each van with the word that it makes, and more for a grand loop.
pub spec fn true_score(win: Plan, loop_worth: Size, worth: fn(Van, [Letter]) -> Size) -> Int {
  for_loop = if is_one_loop(win) { Int(loop_worth) } else { 0 }
  win.vans.sum(van => Int(appraise(worth, van, word_by_now(win, van.to)))) + for_loop
}

fn score(win: Plan, loop_worth: Size, worth: fn(Van, [Letter]) -> Size) -> Int {
  claim result == true_score(win, loop_worth, worth)

  var for_vans = 0
  for at, van in win.vans {
    invariant for_vans
      == win.vans[..at].sum(done => Int(appraise(worth, done, word_by_now(win, done.to))))

    for_vans += appraise(
      worth,
      van,
      evening_word(win, van.to) else panic("a win moves every house"),
    )
  }

  if is_grand_loop(win) { for_vans + loop_worth } else { for_vans }
}

// Gives the win with the highest score. A tie goes to the first that's found, whichever order the
// plan's vans were booked in.
pub fn best_win(plan: Plan, loop_worth: Size, worth: fn(Van, [Letter]) -> Size) -> Plan? {
  claim if result is some(win) { is_win_for(win, plan) }
  claim every other: Plan {
    if is_win_for(other, plan) {
      result is some(win)
        and true_score(win, loop_worth, worth) >= true_score(other, loop_worth, worth)
    }
  }

  search = Search { moves: moves_in(plan, worth), loop_worth }
  everyone = first_houses(plan.words.size)

  // Each win that keeps the plan's vans is among those that the search weighs, at its true score.
  prove every other: Plan {
    if is_win_for(other, plan) {
      rival = as_rival(other, worth)
      is_offered(search, rival)
        and keeps_within(rival.win, everyone)
        and still_to_score(search, rival, everyone) == true_score(other, loop_worth, worth)
    }
  } by {
    is_a_rival(search, plan, other, worth, everyone)
  }

  var known = Known()
  best = try search.start_loop(everyone, edit known)
  win = Plan(plan.words).with_vans(search.vans_along(best, edit known))
  if not finishes(win, plan) or score(win, loop_worth, worth) != best.worth {
    panic("the search lost its way")
  }

  win
}

// The most houses that a town can have, since `Houses` has a bit for each.
pub const most_houses = 16

// These ranges let a stage be packed into one small number.
type House = Int where 0 <= it < most_houses
type Position = Int where 0 <= it < 8

// This is a set, with a bit for each house.
type Houses = u16

fn first_houses(count: Size) -> Houses {
  require 0 < count <= most_houses

  claim every house: Int { holds(result, house) == (0 <= house < count) }

  Houses((1 << count) - 1)
}

fn is_among(house: House, houses: Houses) -> Bool {
  claim result == holds(houses, house)

  ((houses >> house) & 1) == 1
}

fn first_among(houses: Houses) -> House {
  require houses != 0

  claim holds(houses, result) and (result == 0 or not holds(houses, 0))

  House(houses.trailing_zeros())
}

fn without_house(houses: Houses, house: House) -> Houses {
  claim is_without(result, houses, house)

  houses & ~(Houses(1) << house)
}

// A letter that moves out of its home.
data Leaver { home: House, position: Position }

// A van that gives a house a new word, so long as `next` is the letter that leaves there.
data Move { van: Van, next: Leaver, worth: Size }

// Lists the moves for each letter of each house.
fn moves_in(plan: Plan, worth: fn(Van, [Letter]) -> Size) -> List<List<List<Move>>> {
  claim lists_every_move(result, plan, worth)

  List.filled_by(plan.words.size, home => {
    List.filled_by(plan.words[home].size, position => {
      moves_for(plan, Leaver { home, position }, worth)
    })
  })
}

fn moves_for(plan: Plan, leaver: Leaver, worth: fn(Van, [Letter]) -> Size) -> List<Move> {
  claim every next: Leaver { has_best_move(result, plan, leaver, next, worth) }

  var found = List<Move>()
  for home, word in plan.words {
    if home == leaver.home { continue }
    for position in 0..word.size {
      invariant every next: Leaver {
        if next.home < home or (next.home == home and next.position < position) {
          has_best_move(found, plan, leaver, next, worth)
        }
      }

      if best_move(plan, leaver, Leaver { home, position }, worth) is some(move) {
        found.push(move)
      }
    }
  }

  found
}

// The choice of a gap matters to no other house, so only the best one is kept.
fn best_move(plan: Plan, leaver: Leaver, next: Leaver, worth: fn(Van, [Letter]) -> Size) -> Move? {
  claim if result is some(move) { move.next == next }
  claim every van: Van {
    if is_open(van, plan, leaver, next) {
      appraise(worth, van, word_made(van, plan, next)) returns _
        and result is some(move)
        and move.worth >= appraise(worth, van, word_made(van, plan, next))
    }
  }

  morning = plan.words[next.home]
  var best: Move? = none
  for gap in 0..morning.size + 1 {
    invariant every tried: Van {
      if is_open(tried, plan, leaver, next) and tried.gap < gap {
        appraise(worth, tried, word_made(tried, plan, next)) returns _
          and best is some(move)
          and move.worth >= appraise(worth, tried, word_made(tried, plan, next))
      }
    }

    van = Van { from: leaver.home, leaver: leaver.position, to: next.home, gap }
    if would_displace(van, plan) { continue }
    word = after_move(morning, next.position, plan.cargo(van), gap)
    if word == morning or not is_word(word) { continue }
    move = Move { van, next, worth: appraise(worth, van, word) }
    if best is some(so_far) and so_far.worth >= move.worth { continue }
    best = move
  }

  best
}

fn would_displace(van: Van, plan: Plan) -> Bool {
  plan.vans.any(booked => booked != van and (booked.from == van.from or booked.to == van.to))
}

// A loop has been followed from its `first` leaver to its `last`, who has nowhere to go yet. The
// `waiting` houses haven't taken a letter in, and the first leaver's is one of them.
data Stage { waiting: Houses, first: Leaver, last: Leaver }

const most_leavers = most_houses * 8

fn Leaver.number(self) -> Int { @home * 8 + @position }

// Looking stages up by number makes the search three times as fast.
fn Stage.number(self) -> Int {
  (Int(@waiting) * most_leavers + @first.number()) * most_leavers + @last.number()
}

// The most that can be scored from each stage on, or none for a dead end.
type Known = Map<Int, Int?>

// The rest of a win, which goes on from a stage unless every house has its letter.
data Rest { stage: Stage?, worth: Int }

data Choice { van: Van, next: Stage?, worth: Int }

type Search { moves: List<List<List<Move>>>, loop_worth: Size }

// Every house has to be in some loop, so a new one may as well start at the first that's waiting.
fn Search.start_loop(self, waiting: Houses, edit known: Known) -> Rest? {
  proved require is_sound(self, known)
  claim is_sound(self, known)
  claim every rival: Rival {
    if is_offered(self, rival) and keeps_within(rival.win, waiting) {
      result is some(rest) and rest.worth >= still_to_score(self, rival, waiting)
    }
  }

  home = first_among(waiting)
  var best: Rest? = none
  for position in 0..@moves[home].size {
    invariant every tried: Leaver {
      if tried.home == home and tried.position < position {
        is_unbeaten(self, Stage { waiting, first: tried, last: tried }, best?.worth)
      }
    }

    first = Leaver { home, position }
    rest = @rest_from(Stage { waiting, first, last: first }, edit known) else continue
    if best is some(so_far) and so_far.worth >= rest.worth { continue }
    best = rest
  }

  best
}

fn Search.rest_from(self, stage: Stage, edit known: Known) -> Rest? {
  proved require is_sound(self, known)
  claim is_sound(self, known) and is_unbeaten(self, stage, result?.worth)

  if known.get(stage.number()) is some(worth) { return Rest { stage, worth: try worth } }
  choice = @best_choice(stage, edit known)
  known[stage.number()] = choice?.worth
  Rest { stage, worth: try choice?.worth }
}

fn Search.best_choice(self, stage: Stage, edit known: Known) -> Choice? {
  proved require is_sound(self, known)
  claim is_sound(self, known)
  claim every rival: Rival {
    if is_offered(self, rival) and passes(rival.win, stage) {
      result is some(choice) and choice.worth >= still_to_score(self, rival, stage.waiting)
    }
  }

  moves = @moves[stage.last.home][stage.last.position]
  var best: Choice? = none
  for at, move in moves {
    invariant every rival: Rival {
      if is_offered(self, rival)
          and passes(rival.win, stage)
          and has_match(moves[..at], rival, stage.last) {
        best is some(choice) and choice.worth >= still_to_score(self, rival, stage.waiting)
      }
    }

    rest = @rest_after(stage, move.next, edit known) else continue
    worth = move.worth + rest.worth
    if best is some(so_far) and so_far.worth >= worth { continue }
    best = Choice { van: move.van, next: rest.stage, worth }
  }

  best
}

// What follows once the stage's last leaver has settled in the home of `next`.
fn Search.rest_after(self, stage: Stage, next: Leaver, edit known: Known) -> Rest? {
  proved require is_sound(self, known)
  claim is_sound(self, known)
  claim every rival: Rival {
    if is_offered(self, rival)
        and passes(rival.win, stage)
        and drives(rival.win, stage.last, next) {
      result is some(rest)
        and worth_at(rival, next.home) + rest.worth >= still_to_score(self, rival, stage.waiting)
    }
  } by {
    others = without_house(stage.waiting, next.home)
    takes_a_step(rival, stage, next, others)
    if next == stage.first and others != 0 and is_one_loop(rival.win) {
      one_loop_is_all(rival.win, others)
    }
  }

  if not is_among(next.home, stage.waiting) { return none }
  waiting = without_house(stage.waiting, next.home)
  if next.home != stage.first.home {
    return @rest_from(Stage { waiting, first: stage.first, last: next }, edit known)
  }

  if next != stage.first { return none }
  if waiting != 0 { return @start_loop(waiting, edit known) }

  // The first loop starts at house 0, so if that one is the last too, it's a grand loop.
  Rest { stage: none, worth: if next.home == 0 { @loop_worth } else { 0 } }
}

fn Search.vans_along(self, rest: Rest, edit known: Known) -> List<Van> {
  proved require is_sound(self, known)

  var vans = List<Van>(), next = rest.stage
  while next is some(stage) {
    choice = @best_choice(stage, edit known) else panic("a stage that has a worth has a way on")
    vans.push(choice.van)
    next = choice.next
  }

  vans
}
