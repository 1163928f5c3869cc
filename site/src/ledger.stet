// The list of the plan's chains and loops.
import icons { Icon }
import ./convoys { Convoy, convoys_in, is_grand_loop }
import ./plan { Plan, Van }

pub view Ledger(plan: Plan, marked: [Van]) {
  <section class="ledger" aria-label="Chains and loops">
    <h3>"{plan.vans.size} of {plan.words.size} vans booked"</h3>
    if plan.vans.is_empty() {
      <p class="muted">
        "Every house sends one letter away and takes one in. By nightfall, each must spell a new word."
      </p>
    }
    for index, convoy in convoys_in(plan) key index {
      <Entry plan={plan} convoy={convoy} marked={marked}/>
    }
  </section>
}

view Entry(plan: Plan, convoy: Convoy, marked: [Van]) {
  live kind = if is_grand_loop(plan) {
    "Grand loop"
  } else if convoy.is_loop {
    "Loop"
  } else {
    "Chain"
  }

  <div class="convoy" class.closed={convoy.is_loop}>
    <h4>"{@kind} of {convoy.van_count().with_noun("van", "vans")}"</h4>
    <ol>
      for house in convoy.houses {
        <li class="tint-{house}">
          <b>{plan.name_of(house)}</b>
          if plan.van_from(house) is some(van) {
            letter = "{Char(plan.cargo(van))}"
            " "
            if marked.has(van) { <Marked letter={letter}/> } else { {letter} }
            if van.to == convoy.houses[0] { " ↺" } else { " →" }
          }
        </li>
      }
    </ol>
  </div>
}

view Marked(letter: Str) {
  <mark><Icon name={icons.triangle_alert}/>{letter}<span class="sr-only">" (marked)"</span></mark>
}
