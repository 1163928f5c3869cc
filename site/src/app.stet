import widgets/toasts
import ./day
import ./desk { Desk }
import ./game
import ./hand
import ./ledger { Ledger }
import ./masthead { Masthead }
import ./town_map { TownMap }

view Page() {
  <main
    class={day.hour.name}
    class.light={day.hour != :night}
    class.dark={day.hour == :night}
    on.keydown.escape={hand.put_back()}
  >
    <Masthead/>
    <TownMap/>
    <Ledger plan={game.plan}/>
    <Desk/>
    <toasts.ToastList/>
  </main>
}
