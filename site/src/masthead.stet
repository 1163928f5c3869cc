// The game's title, the name of the town, and the menu.
import icons { Icon }
import ./atlas { Atlas }
import ./game
import ./help { Help }
import ./sound

pub view Masthead() {
  var shows_atlas = false
  var shows_help = false

  <header class="masthead">
    <h1>"Moving Day " <span>"for Letters"</span></h1>
    <hgroup>
      <h2>{game.place.name()}</h2>
      <p>"{game.place.scale.title} no. {game.place.number}"</p>
    </hgroup>
    <nav aria-label="Menu">
      <button class="ghost" on.click={@shows_atlas = true}><Icon name={icons.map}/>"Towns"</button>
      <button class="ghost" on.click={@shows_help = true}>
        <Icon name={icons.book_open}/>"Rules"
      </button>
      <button class="ghost" on.click={sound.toggle()}>
        <Icon name={if sound.is_on { icons.volume_2 } else { icons.volume_x }}/>
        if sound.is_on { "Mute" } else { "Unmute" }
      </button>
    </nav>
  </header>
  if @shows_atlas { <Atlas on.close={@shows_atlas = false}/> }
  if @shows_help { <Help on.close={@shows_help = false}/> }
}
