// What to do next, and the buttons to do it with.
import icons { Icon }
import ./advice { next_step }
import ./game
import ./hand

live message = match hand.held {
  some(tenant) => "Where will {Char(tenant.letter(game.plan))} live? Pick a gap in another house."
  none => next_step(game.plan)
}

pub view Desk() {
  <section class="desk" aria-label="Controls">
    <p class="advice" role="status">{@message}</p>
    <PlanningButtons/>
  </section>
}

view PlanningButtons() {
  // A letter that's still in the hand would hide what these buttons did.
  <div class="tools" on.click={hand.put_back()}>
    <button disabled={not game.history.can_undo()} on.click={game.step_back()}>
      <Icon name={icons.undo_2}/>"Undo"
    </button>
    <button disabled={game.plan.vans.is_empty()} on.click={game.clear()}>
      <Icon name={icons.eraser}/>"Clear"
    </button>
  </div>
}
