// The game's title, the name of the town, and the menu.
import icons { Icon }
import ./atlas { Atlas }
import ./game
import ./help { Help }

pub view Masthead() {
  var shows_atlas = false
  var shows_help = false

  <header class="masthead">
    <h1>"Moving Day " <span>"for Letters"</span></h1>
    <hgroup>
      <h2>{game.place.name()}</h2>
      <p>"{game.place.scale.title} no. {game.place.number}"</p>
    </hgroup>
    <nav aria-label="Menu">
      <button class="ghost" on.click={@shows_atlas = true}><Icon name={icons.map}/>"Towns"</button>
      <button class="ghost" on.click={@shows_help = true}><Icon name={icons.book_open}/>"Rules"</button>
    </nav>
  </header>
  if @shows_atlas { <Atlas on.close={@shows_atlas = false}/> }
  if @shows_help { <Help on.close={@shows_help = false}/> }
}
