import widgets/toasts
import ./day
import ./desk { Desk }
import ./game
import ./keys
import ./ledger { Ledger }
import ./masthead { Masthead }
import ./town_map { TownMap }

view Page() {
  <main
    class={day.hour.name}
    class.light={day.hour != :night}
    class.dark={day.hour == :night}
    on.keydown={keys.run_shortcut(event)}
  >
    <Masthead/>
    <TownMap/>
    <Ledger plan={game.plan}/>
    <Desk/>
    <toasts.ToastList/>
  </main>
}
