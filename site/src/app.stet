import widgets/toasts
import ./day
import ./desk { Desk }
import ./game
import ./keys
import ./ledger { Ledger }
import ./masthead { Masthead }
import ./sound
import ./town_map { TownMap }

// Nothing is saved but by game.stet, which goes through the journal's methods, and the Mute button.
claim never uses Storage.set except [
  game.open,
  game.change_plan,
  game.give_hint,
  game.forget_hints,
  game.fall_night,
  sound.toggle,
]

view Page() {
  <main
    class={day.hour.name}
    class.light={day.hour != :night}
    class.dark={day.hour == :night}
    on.keydown={keys.run_shortcut(event)}
  >
    <Masthead/>
    <TownMap/>
    <Ledger plan={game.plan} marked={game.marked}/>
    <Desk/>
    <toasts.ToastList/>
  </main>
}
