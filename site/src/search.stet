// Finds the best way to finish a plan. A city can have millions of wins, so this doesn't try each.
// It follows one loop at a time, and remembers the worth of each stage that it comes to.
import ./convoys { is_grand_loop }
import ./dictionary { Word, is_word }
import ./household { after_move }
import ./nightfall { evening_word, wins }
import ./plan { Plan, Van }

// This is a win that leaves each of the plan's vans just as it's booked.
pub fn finishes(win: Plan, plan: Plan) -> Bool {
  win.words == plan.words and wins(win) and plan.vans.all(van => win.vans.has(van))
}

// A win scores the `worth` of each van with the word that it makes, and more for a grand loop.
pub fn score(win: Plan, loop_worth: Size, worth: fn(Van, Word) -> Size) -> Int {
  for_vans = win.vans.sum(van => {
    if evening_word(win, van.to) is some(word) { Int(worth(van, word)) } else { 0 }
  })

  if is_grand_loop(win) { for_vans + loop_worth } else { for_vans }
}

// Gives the win with the highest score. A tie goes to the first that's found, whichever order the
// plan's vans were booked in.
pub fn best_win(plan: Plan, loop_worth: Size, worth: fn(Van, Word) -> Size) -> Plan? {
  claim if result is some(win) { finishes(win, plan) }

  search = Search { moves: moves_in(plan, worth), loop_worth }
  var known = Known()
  best = try search.start_loop(first_houses(plan.words.size), edit known)
  win = Plan(plan.words).with_vans(search.vans_along(best, edit known))
  if not finishes(win, plan) or score(win, loop_worth, worth) != best.worth {
    panic("the search lost its way")
  }

  win
}

// These ranges have room for any town, and let a stage be packed into one small number.
type House = Int where 0 <= it < 16
type Position = Int where 0 <= it < 8

// This is a set, with a bit for each house.
type Houses = u16

fn first_houses(count: Size) -> Houses { Houses((1 << count) - 1) }

fn is_among(house: House, houses: Houses) -> Bool { ((houses >> house) & 1) == 1 }

fn without_house(houses: Houses, house: House) -> Houses { houses & ~(Houses(1) << house) }

// A letter that moves out of its home.
data Leaver { home: House, position: Position }

// A van that gives a house a new word, so long as `next` is the letter that leaves there.
data Move { van: Van, next: Leaver, worth: Size }

// Lists the moves for each letter of each house.
fn moves_in(plan: Plan, worth: fn(Van, Word) -> Size) -> List<List<List<Move>>> {
  List.filled_by(plan.words.size, home => {
    List.filled_by(plan.words[home].size, position => {
      moves_for(plan, Leaver { home, position }, worth)
    })
  })
}

fn moves_for(plan: Plan, leaver: Leaver, worth: fn(Van, Word) -> Size) -> List<Move> {
  var found = List<Move>()
  for home, word in plan.words {
    if home == leaver.home { continue }
    for position in 0..word.size {
      if best_move(plan, leaver, Leaver { home, position }, worth) is some(move) {
        found.push(move)
      }
    }
  }

  found
}

// The choice of a gap matters to no other house, so only the best one is kept.
fn best_move(plan: Plan, leaver: Leaver, next: Leaver, worth: fn(Van, Word) -> Size) -> Move? {
  morning = plan.words[next.home]
  var best: Move? = none
  for gap in 0..morning.size + 1 {
    van = Van { from: leaver.home, leaver: leaver.position, to: next.home, gap }
    if would_displace(van, plan) { continue }
    word = after_move(morning, next.position, plan.cargo(van), gap)
    if word == morning or not is_word(word) { continue }
    move = Move { van, next, worth: worth(van, word) }
    if best is some(rival) and rival.worth >= move.worth { continue }
    best = move
  }

  best
}

fn would_displace(van: Van, plan: Plan) -> Bool {
  plan.vans.any(booked => booked != van and (booked.from == van.from or booked.to == van.to))
}

// A loop has been followed from its `first` leaver to its `last`, who has nowhere to go yet. The
// `waiting` houses haven't taken a letter in, and the first leaver's is one of them.
data Stage { waiting: Houses, first: Leaver, last: Leaver }

fn Leaver.number(self) -> Int { @home * 8 + @position }

// Looking stages up by number makes the search three times as fast.
fn Stage.number(self) -> Int {
  (Int(@waiting) * 128 + @first.number()) * 128 + @last.number()
}

// The most that can be scored from each stage on, or none for a dead end.
type Known = Map<Int, Int?>

// The rest of a win, which goes on from a stage unless every house has its letter.
data Rest { stage: Stage?, worth: Int }

data Choice { van: Van, next: Stage?, worth: Int }

type Search { moves: List<List<List<Move>>>, loop_worth: Size }

// Every house has to be in some loop, so a new one may as well start at the first that's waiting.
fn Search.start_loop(self, waiting: Houses, edit known: Known) -> Rest? {
  home = House(waiting.trailing_zeros())
  var best: Rest? = none
  for position in 0..@moves[home].size {
    first = Leaver { home, position }
    rest = @rest_from(Stage { waiting, first, last: first }, edit known) else continue
    if best is some(rival) and rival.worth >= rest.worth { continue }
    best = rest
  }

  best
}

fn Search.rest_from(self, stage: Stage, edit known: Known) -> Rest? {
  if known.get(stage.number()) is some(worth) { return Rest { stage, worth: try worth } }
  choice = @best_choice(stage, edit known)
  known[stage.number()] = choice?.worth
  Rest { stage, worth: try choice?.worth }
}

fn Search.best_choice(self, stage: Stage, edit known: Known) -> Choice? {
  var best: Choice? = none
  for move in @moves[stage.last.home][stage.last.position] {
    rest = @rest_after(stage, move.next, edit known) else continue
    worth = move.worth + rest.worth
    if best is some(rival) and rival.worth >= worth { continue }
    best = Choice { van: move.van, next: rest.stage, worth }
  }

  best
}

// What follows once the stage's last leaver has settled in the home of `next`.
fn Search.rest_after(self, stage: Stage, next: Leaver, edit known: Known) -> Rest? {
  if not is_among(next.home, stage.waiting) { return none }
  waiting = without_house(stage.waiting, next.home)
  if next.home != stage.first.home {
    return @rest_from(Stage { waiting, first: stage.first, last: next }, edit known)
  }

  if next != stage.first { return none }
  if waiting != 0 { return @start_loop(waiting, edit known) }

  // The first loop starts at house 0, so if that one is the last too, it's a grand loop.
  Rest { stage: none, worth: if next.home == 0 { @loop_worth } else { 0 } }
}

fn Search.vans_along(self, rest: Rest, edit known: Known) -> List<Van> {
  var vans = List<Van>(), next = rest.stage
  while next is some(stage) {
    choice = @best_choice(stage, edit known) else panic("a stage that has a worth has a way on")
    vans.push(choice.van)
    next = choice.next
  }

  vans
}
