import ./town_map { TownMap }

view Page() {
  <main>
    <header class="masthead"><h1>"Moving Day " <span>"for Letters"</span></h1></header>
    <TownMap/>
  </main>
}
