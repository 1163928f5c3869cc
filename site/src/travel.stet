// Going from town to town. The address names the town, so that Back works and links can be shared.
import router
import ./day
import ./game
import ./places { Place }

pub fn link_to(place: Place) -> Href { "?town={place.code()}" }

task follow_address {
  restart on router.url

  place = game.linked_place() else return router.replace(link_to(game.place))
  day.return_to_morning()
  game.open(place)
}
