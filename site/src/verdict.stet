// What Check finds out about a plan.
import ./convoys { is_grand_loop }
import ./nightfall { wins }
import ./plan { Plan, Van }
import ./search { best_win }

pub type Verdict = wins | can_win_grandly | can_win | cannot_win(marked: List<Van>)

pub fn verdict_on(plan: Plan) -> Verdict {
  if wins(plan) { return :wins }
  win = best_win(plan, 1, (_, _) => 0) else return :cannot_win(vans_to_cancel(plan))
  if is_grand_loop(win) { :can_win_grandly } else { :can_win }
}

// The fewest vans to cancel are those that are missing from the win that spares the most.
fn vans_to_cancel(plan: Plan) -> List<Van> {
  win = best_win(Plan(plan.words), 0, (van, _) => worth_of_sparing(van, plan)) else {
    panic("every town can be won")
  }

  plan.vans.filter(van => not win.vans.has(van))
}

const worth_of_a_van = 1 << 20
const worth_of_being_first = 1 << 15

// One more van outweighs any order of booking, and in that order each outweighs all that follow.
fn worth_of_sparing(van: Van, plan: Plan) -> Size {
  turn = plan.vans.find(van) else return 0
  worth_of_a_van + (worth_of_being_first >> turn)
}
