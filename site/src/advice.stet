// The sentences that tell the player what to do next, and how the day went.
import ./convoys { is_grand_loop }
import ./dictionary { is_crude, spelled, spelled_unless_crude }
import ./nightfall { Outlook, lights_up, outlook }
import ./plan { Plan }
import ./rooms { word_so_far }
import ./visit { Answer }

fn houses_with(plan: Plan, wanted: Outlook) -> List<Size> {
  plan.houses().filter(house => outlook(plan, house) == wanted)
}

pub fn next_step(plan: Plan) -> Text {
  if plan.vans.is_empty() { return "Pick a letter in any house to move it out." }
  if houses_with(plan, :not_a_word) is [house, ..] {
    word = spelled(word_so_far(plan, house))
    return "{word} isn’t in the town’s dictionary. Try another letter, or another gap."
  }

  if houses_with(plan, :same_word) is [house, ..] {
    return "{plan.name_of(house)} would end the day unchanged. It needs a new word."
  }

  if houses_with(plan, :only_taking) is [house, ..] {
    return "{spelled(word_so_far(plan, house))} has one letter too many. Who moves out?"
  }

  match houses_with(plan, :unplanned) {
    [] => "Every house has a new word. Ring the bell!"
    [house] => "{plan.name_of(house)} is left out. Send a letter there to bring it into a loop."
    else => "That loop is closed. Start another among the houses that are left."
  }
}

pub fn in_words(answer: Answer, plan: Plan) -> Text {
  // Hint's sentence gives away nothing of a crude word.
  claim if answer is :new_dream(house, word, _) and is_crude(word) {
    secret = "In one plan that works, {plan.name_of(house)} becomes a secret word."
    result == secret or result == "{secret} Some earlier dreams no longer fit."
  }

  match answer {
    :verdict(:wins) => "This plan wins. Ring the bell!"
    :verdict(:can_win_grandly) => "This plan can still win, and as a grand loop."
    :verdict(:can_win) => "This plan can still win, but not as a grand loop."
    :verdict(:cannot_win([van])) =>
      "This plan can't win. Cancel the {Char(plan.cargo(van))} from {plan.name_of(van.from)}."
    :verdict(:cannot_win(marked)) => "This plan can't win. Cancel the {marked.size} marked vans."
    :new_dream(house, word, ousts_others) => {
      told = spelled_unless_crude(word) else "a secret word"
      sentence = "In one plan that works, {plan.name_of(house)} becomes {told}."
      if ousts_others { "{sentence} Some earlier dreams no longer fit." } else { sentence }
    }
    :no_dream_left => "Every house has its dream."
  }
}

pub fn evening_report(plan: Plan) -> Text {
  dark = plan.houses().filter(house => not lights_up(plan, house))
  if not dark.is_empty() {
    words = dark.map(house => spelled(word_so_far(plan, house))).join(", ")
    return "Lights are on in {plan.words.size - dark.size} of {plan.words.size} houses. Still dark: {words}."
  }

  if is_grand_loop(plan) {
    return "Every light is on, and the vans drove one grand loop!"
  }

  "Every light is on! This town can also be moved in one grand loop."
}
