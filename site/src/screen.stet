// The layout of the town on this screen.
import ./game
import ./streets { Streets }

const narrow_screen = "(max-width: 640px)"

var is_narrow = Window.matches_media(narrow_screen)

pub live layout = Streets(game.place.scale, @is_narrow)

task follow_width {
  loop {
    await Window.wait_for(["resize"])
    @is_narrow = Window.matches_media(narrow_screen)
  }
}
