// The dialog for choosing a town.
import widgets/dialog
import widgets/tabs
import ./game
import ./journal { Award }
import ./places { Place, Scale }
import ./travel { link_to }

table Progress | label: Str {
  untouched    | "not begun"
  begun        | "begun"
  lights_on    | "lights on"
  grand_loop   | "grand loop"
}

table progress(award: Award, has_vans: Bool) -> Progress {
  :nothing    | false => :untouched
  :nothing    | true  => :begun
  :lights_on  | _     => :lights_on
  :grand_loop | _     => :grand_loop
}

pub view Atlas(on.close) {
  var scale = game.place.scale
  live places = @scale.places()
  live lit_count = @places.count(place => game.journal.is_lit(place))

  <dialog.Dialog class="atlas" aria-label="Towns" on.close={on.close()}>
    <header class="row">
      <h2>"Where to?"</h2>
      <button class="end" on.click={on.close()}>"Close"</button>
    </header>
    <tabs.Tabs
      id="scales"
      aria-label="Size"
      items={Scale.all}
      selected={@scale}
      on.select={@scale = value}
    >
      view label(choice) { {choice.title} }
    </tabs.Tabs>
    <tabs.Panel id="scales">
      <p class="tally">
        "{@scale.word_sizes.size} houses each. You’ve lit {@lit_count} of {@places.size}."
      </p>
      <div class="places">
        for place in @places key place.number { <PlaceLink place={place} on.click={on.close()}/> }
      </div>
    </tabs.Panel>
    <p class="legend" aria-hidden="true">
      for kind in Progress.all[1..] {
        <span><span class="place {kind.name}"></span>{kind.label}</span>
      }
    </p>
  </dialog.Dialog>
}

view PlaceLink(place: Place, ...a) {
  live entry = game.journal.entry(place)
  live state = progress(@entry.award, not @entry.vans.is_empty())

  <a
    href={link_to(place)}
    aria-label="{place.number}, {place.name()}, {@state.label}"
    aria-current={if place == game.place { "page" }}
    ...
  >
    <span class="place {@state.name}">"{place.number}"</span>
  </a>
}
