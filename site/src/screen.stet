// The layout of the town on this screen.
import ./game
import ./streets { Streets }

// This is NARROW in layouts.css, and a test keeps the two alike. It leaves out a phone that's held
// sideways, which has no height for a town in two columns.
const narrow_screen = "(width < 568px), (width <= 640px) and (height > 500px)"

var is_narrow = Window.matches_media(narrow_screen)

pub live layout = Streets(game.place.scale, @is_narrow)

task follow_width {
  loop {
    await Window.wait_for(["resize"])
    @is_narrow = Window.matches_media(narrow_screen)
  }
}
