// What Check finds out about a plan.
import ./convoys { is_grand_loop, is_one_loop }
import ./dictionary { Letter }
import ./nightfall { wins, word_by_now }
import ./plan { Plan, Van }
import ./search { appraise, best_win, can_win, is_win_for, most_houses, true_score }

part proofs/verdict

pub type Verdict = wins | can_win_grandly | can_win | cannot_win(marked: List<Van>)

spec fn spared_by(win: Plan, plan: Plan) -> Int { plan.vans.count(van => win.vans.has(van)) }

// No win does without fewer of the plan's vans.
pub spec fn are_fewest(marked: [Van], plan: Plan) -> Bool {
  every win: Plan {
    if win.words == plan.words and wins(win) {
      spared_by(win, plan) <= plan.vans.size - marked.size
    }
  }
}

pub spec fn is_right_about(verdict: Verdict, plan: Plan) -> Bool {
  can_win_grandly = any win: Plan { is_win_for(win, plan) and is_one_loop(win) }
  match verdict {
    :wins => wins(plan) and can_win(plan)
    :can_win_grandly => not wins(plan) and can_win_grandly
    :can_win => not wins(plan) and can_win(plan) and not can_win_grandly
    :cannot_win(marked) => not can_win(plan)
      and (every van in marked { plan.vans.has(van) })
      and can_win(plan.without(marked))
      and are_fewest(marked, plan)
  }
}

pub fn verdict_on(plan: Plan) -> Verdict {
  claim is_right_about(result, plan)

  // Nobody is told to give up on a plan that can win, or that it can't without being shown why.
  claim (result is :cannot_win(_)) == not can_win(plan)
  claim if result is :cannot_win(marked) { not marked.is_empty() }

  if wins(plan) { return :wins }
  win = grandest_win(plan) else return :cannot_win(vans_to_cancel(plan))
  if is_grand_loop(win) { :can_win_grandly } else { :can_win }
}

fn grandest_win(plan: Plan) -> Plan? {
  claim if result is some(win) { is_win_for(win, plan) }
  claim every other: Plan {
    if is_win_for(other, plan) {
      result is some(win) and (is_one_loop(win) or not is_one_loop(other))
    }
  } by {
    scores_only_its_loop(other)
    if result is some(win) {
      scores_only_its_loop(win)
      prove true_score(win, 1, no_worth) >= true_score(other, 1, no_worth)
    }
  }

  best_win(plan, 1, no_worth)
}

fn no_worth(_: Van, _: [Letter]) -> Size { 0 }

// The fewest vans to cancel are those that are missing from the win that spares the most.
fn vans_to_cancel(plan: Plan) -> List<Van> {
  claim every van in result { plan.vans.has(van) }
  claim can_win(plan.without(result))
  claim are_fewest(result, plan)

  worths = worths_of_sparing(plan)
  win = win_sparing_most(plan, (van, _) => worths.get(van) else 0)
  marked = plan.vans.filter(van => not win.vans.has(van))
  prove is_win_for(win, plan.without(marked))
  prove marked.size == plan.vans.size - spared_by(win, plan)

  marked
}

fn win_sparing_most(plan: Plan, worth: fn(Van, [Letter]) -> Size) -> Plan {
  proved require every van: Van {
    every word: List<Letter> { is_worth_of_sparing(appraise(worth, van, word), van, plan) }
  }

  require plan.words.size <= most_houses

  claim result.words == plan.words and wins(result)
  claim every other: Plan {
    if other.words == plan.words and wins(other) {
      spared_by(other, plan) <= spared_by(result, plan)
    }
  } by {
    scores_by_vans_spared(other, plan, worth)
    scores_by_vans_spared(result, plan, worth)
  }

  best_win(Plan(plan.words), 0, worth) else panic("every town can be won")
}

const worth_of_a_van = 1 << 20
const worth_of_being_first = 1 << (most_houses - 1)

// One more van outweighs any order of booking, and in that order each outweighs all that follow.
fn worths_of_sparing(plan: Plan) -> Map<Van, Size> {
  claim every van: Van { is_worth_of_sparing(result.get(van) else 0, van, plan) }

  var worths = Map<Van, Size>()
  for turn, van in plan.vans {
    worths[van] = worth_of_a_van + (worth_of_being_first >> turn)
  }

  worths
}
