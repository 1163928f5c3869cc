// The game's title, and the name of the town.
import ./game

pub view Masthead() {
  <header class="masthead">
    <h1>"Moving Day " <span>"for Letters"</span></h1>
    <hgroup>
      <h2>{game.place.name()}</h2>
      <p>"{game.place.scale.title} no. {game.place.number}"</p>
    </hgroup>
  </header>
}
