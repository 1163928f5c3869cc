// What to do next, and the buttons to do it with.
import icons { Icon }
import ./advice { evening_report, in_words, next_step }
import ./day
import ./game
import ./hand
import ./travel { link_to }

live message = match (day.hour, hand.held) {
  (:morning, none) if game.today.answer is some(answer) => in_words(answer, game.plan)
  (:morning, none) => next_step(game.plan)
  (:morning, some(tenant)) =>
    "Where will {Char(tenant.letter(game.plan))} live? Pick a gap in another house."
  (:moving, _) => "The leases are up, and the vans are on their way…"
  (:night, _) => evening_report(game.plan)
}

pub view Desk() {
  <section class="desk" aria-label="Controls" tabindex="-1">
    <p class="advice" role="status">{@message}</p>
    if day.hour == :night { <EveningButtons/> } else { <PlanningButtons/> }
  </section>
}

view PlanningButtons() {
  // These stand apart from the tools, so that neither appears where Hint or Check was just pressed.
  if not game.marked.is_empty() {
    <button
      class="cancel-marked"
      on.click={
        hand.put_back()
        game.cancel_marked()
      }
    >
      <Icon name={icons.triangle_alert}/>"Cancel marked"
    </button>
  }
  if day.hour == :morning and not game.dreams.houses.is_empty() {
    <button class="forget" on.click={game.forget_hints()}>
      <Icon name={icons.lightbulb_off}/>"Forget hints"
    </button>
  }

  // A letter that's still in the hand would hide what these buttons did.
  <fieldset class="tools" disabled={day.hour != :morning} on.click={hand.put_back()}>
    <button disabled={not game.today.can_step_back()} on.click={game.step_back()}>
      <Icon name={icons.undo_2}/>"Undo"
    </button>
    <button disabled={game.plan.vans.is_empty()} on.click={game.clear()}>
      <Icon name={icons.eraser}/>"Clear"
    </button>
    <button on.click={game.give_hint()}>
      <Icon name={icons.lightbulb}/>"Hint"
    </button>
    <button on.click={game.check()}><Icon name={icons.search_check}/>"Check"</button>
  </fieldset>
  <button class="brass" disabled={not day.can_ring} on.click={day.ring_bell()}>
    <Icon name={icons.bell_ring}/>"Ring the bell"
  </button>
}

view EveningButtons() {
  if day.is_won { <NextTowns/> }
  <button
    class.brass={not day.is_won}
    autofocus={not day.is_won}
    on.click={day.return_to_morning()}
  >
    <Icon name={icons.sunrise}/>"Back to morning"
  </button>
}

view NextTowns() {
  live similar = game.journal.first_unlit(game.place.scale)
  live larger = if game.place.scale.larger() is some(scale) {
    game.journal.first_unlit(scale)
  } else {
    none
  }

  if @larger is some(place) {
    <a class="button brass" href={link_to(place)}>"On to a {place.scale.name}"</a>
  }
  if @similar is some(place) {
    <a class="button" class.brass={@larger is none} href={link_to(place)}>
      "Another {place.scale.name}"
    </a>
  }
}
