import widgets/toasts
import ./desk { Desk }
import ./game
import ./ledger { Ledger }
import ./masthead { Masthead }
import ./town_map { TownMap }

view Page() {
  <main class="light">
    <Masthead/>
    <TownMap/>
    <Ledger plan={game.plan}/>
    <Desk/>
    <toasts.ToastList/>
  </main>
}
