// The layout of the town on this screen.
import ./game
import ./streets { Streets }

// A phone that's held sideways keeps the wide layout, since it has no height for the narrow one.
const narrow_screen = "(width < 568px), (width <= 640px) and (height > 500px)"

var is_narrow = Window.matches_media(narrow_screen)

pub live layout = Streets(game.place.scale, @is_narrow)

task follow_width {
  loop {
    await Window.wait_for(["resize"])
    @is_narrow = Window.matches_media(narrow_screen)
  }
}
